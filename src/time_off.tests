import server/scenarios
import ../share/days { march }
import ./main { play }
import ./team { Crew, Engineer, crew, set_order }

with scenarios

pub fn post_days(person: Engineer, first: Int, last: Int? = none, note: Note = "") {
  person.client.send(Server.time_off.post(person.id, march(first), march(last else first), note))
}

// Describes each absence as "ann 4-9 open 5 bo:9", if Bo covers the 9th.
pub fn absences(viewer: Engineer) -> List<Text> {
  viewer.client.send(Server.time_off.upcoming()).map(absence => {
    open = absence.open.map(day => "{day.day}").join(",")
    covered = absence.covered.map(it => " {it.taker.name}:{it.day.day}").join("")
    "{absence.person.name} {absence.first.day}-{absence.last.day} open {open}{covered}"
  })
}

test "days off in a row are listed together, with the turns that they open" {
  play(() => {
    Crew { ann, bo, .. } = crew()
    post_days(ann, 4, last: 6)
    post_days(ann, 7, last: 9)
    post_days(ann, 11)
    post_days(bo, 5, last: 6)
    expect absences(bo) == ["ann 4-9 open 5,9", "bo 5-6 open 6", "ann 11-11 open "]

    ann.client.send(Server.time_off.cancel(ann.id, march(4), march(6)))
    expect absences(bo) == ["bo 5-6 open 6", "ann 7-9 open 9", "ann 11-11 open "]
  })
}

test "a new order opens the days off that it lands on, and closes the others" {
  play(() => {
    Crew { lead, ann, bo, .. } = crew()
    post_days(ann, 4, last: 6)
    set_order(lead, 2, [ann.id, bo.id])
    expect absences(bo) == ["ann 4-6 open 4,6"]
  })
}

test "days that are over, too far off or the wrong way round are refused" {
  play(() => {
    Crew { ann, .. } = crew()
    expect post_days(ann, 0, last: 2) fails e and e.message == "That day has already passed."
    expect post_days(ann, 366, last: 367) fails e and e.message.contains("up to a year ahead")
    expect post_days(ann, 3, last: 2) fails e and e.message.contains("can't come before")
    expect post_days(ann, 1, last: 93) fails e and e.message.contains("up to 92 days")
    expect absences(ann).is_empty()
    post_days(ann, 1, last: 92)
    post_days(ann, 366)
  })
}

test "only you or a lead can change your days off" {
  play(() => {
    Crew { lead, ann, bo, .. } = crew()
    posting = Server.time_off.post(ann.id, march(5), march(5), "")
    canceling = Server.time_off.cancel(ann.id, march(5), march(5))
    expect bo.client.send(posting) fails e and e.kind is :forbidden
    lead.send(posting)
    expect not bo.client.send(Server.time_off.upcoming())[0].may_cancel
    expect bo.client.send(canceling) fails e and e.kind is :forbidden
    lead.send(canceling)
    expect absences(ann).is_empty()
  })
}
