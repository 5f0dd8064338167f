// Small views that several screens use.
import avatar { Avatar }
import icons { Icon }
import ../../share/hours { Points, Rating }
import ../../share/names { Namesakes }
import ../../src/team { Teammate }

// `email` is for someone whose name is shared.
pub view Person(name: Str, email: Text? = none) {
  <span class="person">
    <Avatar name={name} aria-hidden="true"/>
    if email is some(address) {
      <span class="namesake"><span class="name">{name}</span><small>{address}</small></span>
    } else {
      <span class="name">{name}</span>
    }
  </span>
}

// A rating's points, so that nobody has to go by its color alone.
pub view RatingMark(rating: Rating) {
  if rating.points is some(points) { "{points}" } else { <Icon name={icons.ban}/> }
}

pub view PointsSwatch(points: Points) {
  <span class="swatch rated-{rating_for(points).name}">"{points}"</span>
}

pub fn rating_for(points: Points) -> Rating {
  Rating.all.first_where(rating => rating.points == points) else panic("each has a rating")
}

pub fn points_text(points: Int) -> Text { points.with_noun("point", "points") }

pub fn label_in(roster: [Teammate], namesakes: Namesakes, id: Str) -> Text {
  namesakes.label(id, name_in(roster, id))
}

// The roster is a query of its own, so it may be a moment behind the call that names someone.
pub fn name_in(roster: [Teammate], id: Str) -> Text {
  roster.first_where(teammate => teammate.id == id)?.name else "Someone"
}
