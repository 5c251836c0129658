// Plays long random runs against the server and against a wall calendar with a tally beside it. The
// tally moves points at each handover, where the server works balances out from the covers.
import random
import server/scenarios
import ../share/days { march }
import ./account { signed_in }
import ./balances
import ./calendar
import ./covers { take_from }
import ./main { play }
import ./open_days
import ./team { Crew, Engineer, crew, set_order }
import ./time_off { post_days }
import ./people

const last_day = 9
const names: [Str; 4] = ["ann", "bo", "cy", "di"]

// People are numbered from 0 to 3, and each list of days is indexed by the day of March.
data Wall {
  today: Int = 1,
  turns: List<Int> = [0, 0, 1, 2, 3, 0, 1, 2, 3, 0],
  holders: List<Int> = [0, 0, 1, 2, 3, 0, 1, 2, 3, 0],
  in_order: List<List<Int>> = List.filled(last_day + 1, [0, 1, 2, 3]),
  off: Set<(Int, Int)> = Set(),
  has_left: List<Bool> = [false, false, false, false],
  tally: List<Int> = [0, 0, 0, 0],
}

fn Wall.is_away(self, who: Int, day: Int) -> Bool { @has_left[who] or @off.has((who, day)) }

fn Wall.is_open(self, day: Int) -> Bool { day >= @today and @is_away(@holders[day], day) }

fn Wall.is_free(self, who: Int, day: Int) -> Bool {
  @in_order[day].has(who) and not @is_away(who, day)
}

fn Wall.hand_to(edit self, who: Int, day: Int) {
  points = if day is 6 | 7 { 2 } else { 1 }
  @tally[@holders[day]] -= points
  @tally[who] += points
  @holders[day] = who
}

// Returns the days whose covers it cancels.
fn Wall.reorder(edit self, starts: Int, order: List<Int>) -> List<Int> {
  var canceled = List<Int>()
  for day in starts..=last_day {
    next = order[(day - starts) % order.size]
    @in_order[day] = order
    if next == @turns[day] { continue }
    if @holders[day] != @turns[day] { canceled.push(day) }
    @hand_to(@turns[day], day)
    (@turns[day], @holders[day]) = (next, next)
  }

  canceled
}

test "the schedule, the balances and the suggestions agree with a wall calendar" with scenarios {
  set_time_limit(5m)
  seed = each(1..=10)
  has_leavers = seed > 6
  play(() => {
    Crew { lead, ann, bo, cy, di } = crew()
    var people = [ann, bo, cy, di]
    var wall = Wall {}, rng = random.new(seed)
    for step in 1..=150 {
      (who, day) = (rng.below(4), wall.today + rng.below(last_day + 1 - wall.today))
      if step % 25 == 0 {
        scenarios.wait(24h)
        wall.today += 1
      } else if step % 20 == 0 and day > wall.today {
        var order: List<Int> = [0, 1, 2, 3]
        rng.shuffle(edit order)
        order.truncate(3 + rng.below(2))
        order.retain(i => not wall.has_left[i])
        set_order(lead, day, order.map(i => people[i].id), canceling: wall.reorder(day, order))
      } else if has_leavers and step % 13 == 0 {
        person = wall.has_left.find(true) else who  // One is gone at a time.
        wall.has_left[person] = not wall.has_left[person]
        lead.send(Server.people.set_disabled(people[person].id, wall.has_left[person]))
        if not wall.has_left[person] { people[person].client = signed_in(names[person]) }
      } else if rng.below(3) == 0 {
        person = if rng.below(3) == 0 { who } else { wall.holders[day] }
        if not wall.has_left[person] { switch_day_off(edit wall, people[person], person, day) }
      } else {
        is_refused = take_from(people[who], people[wall.holders[day]], day) fails _
        expect is_refused != (wall.is_open(day) and wall.is_free(who, day))
        if not is_refused { wall.hand_to(who, day) }
      }

      compare(wall, people)
    }
  })
}

fn switch_day_off(edit wall: Wall, person: Engineer, who: Int, day: Int) {
  if wall.off.has((who, day)) {
    person.client.send(Server.time_off.cancel(person.id, march(day), march(day)))
    _ = wall.off.swap_remove((who, day))
  } else {
    post_days(person, day)
    wall.off.add((who, day))
  }
}

fn compare(wall: Wall, people: [Engineer]) {
  viewer = wall.has_left.find(false) else never
  (client, ids) = (people[viewer].client, people.map(person => person.id))
  shown = client.send(Server.calendar.weeks(0))[..last_day].map(day => day.on_call?.id else "")
  expect shown.join(" ") == wall.holders[1..].map(who => ids[who]).join(" ")

  standings = client.send(Server.balances.standings())
  for standing in standings {
    expect standing.balance == (ids.find(standing.person.id).map(who => wall.tally[who]) else 0)
  }

  for who, id in ids {
    is_listed = wall.tally[who] != 0 or not wall.has_left[who]
    expect standings.count(row => row.person.id == id) == if is_listed { 1 } else { 0 }
  }

  open = client.send(Server.open_days.list(last_day)).soonest
  for day in 1..=last_day {
    found = open.first_where(it => it.day == march(day))
    expect (found is not none) == wall.is_open(day)
    free = (found else continue).free.map(row => Int(ids.find(row.person.id) else never))
    expect free.sorted() == [0, 1, 2, 3].filter(who => wall.is_free(who, day))
    debts = free.map(who => wall.tally[who])
    expect debts == debts.sorted()

    // The wall doesn't say who has the day after its last. People's numbers go by their names.
    if day == last_day { continue }
    neighbors = [day - 1, day + 1].filter(near => near > 0).map(near => wall.holders[near])
    expect free == free.sorted_by(who => (wall.tally[who], neighbors.has(who), who))
  }
}
