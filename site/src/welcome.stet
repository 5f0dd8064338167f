// What someone sees before they're on the team.
import icons { Icon }
import ../../share/hours { rating_at, usual_ratings }
import ./sign_in { SignInForm }

table City  | label: Str  | offset: Int {
  vancouver | "Vancouver" | -480
  sao_paulo | "São Paulo" | -180
  berlin    | "Berlin"    | 60
  nairobi   | "Nairobi"   | 180
  singapore | "Singapore" | 480
}

pub view Welcome() {
  <main class="welcome">
    <div class="card sky pitch">
      <p class="mark"><Icon name={icons.sun_moon}/>"Fair Hours"</p>
      <h2>"Somebody has to take the midnight call. It needn't always be you."</h2>
      <div class="days" aria-hidden="true">
        for city in City.all { <CityDay city={city}/> }
      </div>
      <p>
        "Rate your own hours, and rule out the impossible ones. Each call adds to the tallies of those who came, and the next one spares whoever has carried the most."
      </p>
    </div>
    <SignInForm/>
  </main>
}

view CityDay(city: City) {
  <small>{city.label}</small>
  for hour in 0..24 {
    <span class="rated-{rating_at(usual_ratings, hour * 60, city.offset).name}"></span>
  }
}

pub view Waiting() {
  <div class="card stack waiting">
    <h1>"You've joined"</h1>
    <p>
      "A chair has to let you in before you can see the team and its calls. Meanwhile, you can rate your own hours."
    </p>
    <a class="button primary" href="/hours">"Rate my hours"</a>
  </div>
}
