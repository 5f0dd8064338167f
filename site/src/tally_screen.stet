// Everyone's accumulated burden. Choosing a person shows the calls that theirs came from.
import fields
import extra/data_table { column }
import ../../share/clock
import ../../share/hours { Points }
import ../../src/account
import ../../src/tallies { Burden, HeldCall }
import ../../src/team
import ./burden_bars { BurdenBars }
import ./burden_lines { BurdenLines, running_tallies }
import ./layout { Shell }
import ./parts { PointsSwatch }

view TallyScreen(edit person: Text? = none) at "/tally" in Shell {
  live ledger = await Server.tallies.ledger()
  live me = await Server.account.me()
  live namesakes = await Server.team.namesakes()
  live chosen =
    @ledger.burdens.first_where(it => it.id == (@person else @me.id)) else @ledger.burdens.first()

  <title>"Tally"</title>
  <header>
    <hgroup>
      <h1>"Tally"</h1>
      <p>
        "The points that each of us has earned by turning up. Whoever has the most is spared first."
      </p>
    </hgroup>
  </header>
  if @chosen is some(burden) {
    <dl class="stats">
      <div><dt>"Calls held"</dt><dd>"{@ledger.held.size}"</dd></div>
      <div><dt>"Highest tally"</dt><dd>"{current_tallies(@ledger.burdens).max() else 0}"</dd></div>
      <div><dt>"Lowest tally"</dt><dd>"{current_tallies(@ledger.burdens).min() else 0}"</dd></div>
      <div>
        <dt>"Your tally"</dt>
        <dd>"{@ledger.burdens.first_where(it => it.id == @me.id)?.tally else 0}"</dd>
      </div>
    </dl>
    <div class="columns">
      <section class="stack">
        <h2>"Burden so far"</h2>
        <BurdenBars
          burdens={@ledger.burdens}
          namesakes={@namesakes}
          chosen_id={burden.id}
          on.choose={@person = value}
        />
      </section>
      <section class="stack">
        <h2>"Call by call"</h2>
        <BurdenLines
          ledger={@ledger}
          namesakes={@namesakes}
          chosen={burden}
          on.choose={@person = value}
        />
      </section>
    </div>
    <section class="stack">
      <h2>"The calls that {@namesakes.label(burden.id, burden.name)} came to"</h2>
      <EarningsTable held={@ledger.held} burden={burden} key={burden.id}/>
    </section>
  } else {
    <p class="empty">"Tallies appear here once people have saved their hours."</p>
  }
}

// Those who have left are still charted, but no longer say anything about how fair things are.
fn current_tallies(burdens: [Burden]) -> List<Int> {
  burdens.filter(burden => not burden.has_left).map(burden => burden.tally)
}

pub data Earning { id: Text, title: Text, starts: Moment, points: Points, tally: Int }

pub Earning is fields.Fields

view EarningsTable(held: [HeldCall], burden: Burden) {
  live rows = earnings_of(held, burden)
  live columns = [
    column("title", "Call", cell_class: "wrap"),
    column("starts", "When, in UTC"),
    column("points", "Points"),
    column("tally", "Tally after"),
  ]
  live table = data_table.table(@rows, row => row.id, @columns, default_sort: "-starts")

  <data_table.Table table={@table} label="Calls attended" empty="There are none yet.">
    view cell(row, field) {
      match field {
        "title" => <a class="row-link" href="/calls/{row.id}">{row.title}</a>
        "starts" => "{clock.full_text(row.starts)}"
        "points" => <PointsSwatch points={row.points}/>
        else => "{row.tally}"
      }
    }
  </data_table.Table>
  if @rows.size > 10 { <data_table.Footer table={@table}/> }
}

fn earnings_of(held: [HeldCall], burden: Burden) -> List<Earning> {
  running = running_tallies(burden)
  var earnings = List<Earning>()
  for at, call in held {
    points = burden.earned[at] else continue
    earnings.push(Earning {
      id: call.id,
      title: call.title,
      starts: call.starts,
      points,
      tally: running[at + 1],
    })
  }

  earnings
}
