// How a teammate is drawn. Each has the same color on every screen.
import avatar { Avatar }
import ../../share/words
import ../../src/team { Teammate }

pub view Face(person: Teammate) {
  <Avatar name={person.name} class="face color-{person.color}" aria-hidden="true"/>
}

pub view Named(person: Teammate) {
  <span class="person">
    <Face person={person}/>
    <span class="name">{person.name}</span>
    if person.has_left { <span class="badge">"Left"</span> }
  </span>
}

pub view Balance(points: Int) {
  <span class="balance" class.owes={points < 0} class.owed={points > 0}>
    {words.signed(points)}
  </span>
}
