import server/scenarios
import ./covers { cover_for }
import ./main { play }
import ./people
import ./team { Crew, Engineer, crew }

with scenarios

// Lists the balances that aren't zero, as "ann -1, bo 1".
pub fn owing(viewer: Engineer) -> Text {
  uneven = viewer.client.send(Server.balances.standings()).filter(it => it.balance != 0)
  uneven.map(it => "{it.person.name} {it.balance}").join(", ")
}

test "a weekday moves one point, and a Saturday or a Sunday moves two" {
  play(() => {
    Crew { ann, bo, cy, di, .. } = crew()
    cover_for(di, ann, 5)
    expect owing(ann) == "ann -1, di 1"
    cover_for(di, bo, 6)
    expect owing(ann) == "bo -2, ann -1, di 3"
    cover_for(bo, cy, 7)
    expect owing(ann) == "cy -2, ann -1, di 3"
    cover_for(ann, di, 8)
    expect owing(ann) == "cy -2, di 2"
  })
}

test "the points follow a cover that's passed on" {
  play(() => {
    Crew { ann, bo, cy, .. } = crew()
    cover_for(ann, bo, 6)
    cover_for(cy, ann, 6)
    expect owing(ann) == "bo -2, cy 2"
  })
}

test "someone who has left is listed only while they have a balance" {
  play(() => {
    Crew { lead, ann, bo, cy, .. } = crew()
    cover_for(ann, bo, 6)
    for leaver in [bo, cy] { lead.send(Server.people.set_disabled(leaver.id, true)) }
    names = lead.send(Server.balances.standings()).map(it => it.person.name)
    expect names == ["bo", "Admin", "di", "ann"]
  })
}
