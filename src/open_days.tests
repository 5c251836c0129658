import server/scenarios
import ./covers { cover_for }
import ./main { play }
import ./people
import ./team { Crew, Engineer, crew }
import ./time_off { post_days }

with scenarios

// Describes each open day as "9: cy, di", with its free teammates in order.
fn suggested(viewer: Engineer) -> List<Text> {
  viewer.client.send(Server.open_days.list(9)).soonest.map(open => {
    "{open.day.day}: {open.free.map(it => it.person.name).join(", ")}"
  })
}

test "whoever owes the most is suggested first" {
  play(() => {
    Crew { ann, bo, cy, di, .. } = crew()
    cover_for(cy, bo, 2)
    cover_for(cy, di, 20)
    post_days(ann, 9)
    expect suggested(ann) == ["9: di, bo, cy"]
  })
}

test "among equals, those on call the day before or after come last" {
  play(() => {
    Crew { ann, bo, .. } = crew()
    post_days(ann, 9)
    post_days(bo, 6)
    expect suggested(ann) == ["6: di, ann, cy", "9: cy, bo, di"]
  })
}

test "nobody is suggested who has the day off or has left" {
  play(() => {
    Crew { lead, ann, bo, cy, .. } = crew()
    post_days(ann, 1)
    post_days(cy, 1)
    expect suggested(ann) == ["1: di, bo"]
    lead.send(Server.people.set_disabled(bo.id, true))
    expect suggested(ann)[..2] == ["1: di", "2: di, ann, cy"]
  })
}

test "a day that nobody took is no longer listed once it's over" {
  play(() => {
    Crew { ann, .. } = crew()
    post_days(ann, 1, last: 9)
    expect ann.client.send(Server.open_days.list(1)).total == 3
    scenarios.wait(15h)
    expect suggested(ann) == ["5: cy, bo, di", "9: cy, bo, di"]
  })
}
