// Plays long random runs against the server and against a wall calendar with a tally beside it. The
// tally moves points as each day is taken, where the server works balances out from the covers.
import random
import server/scenarios
import ../share/days { Handover, march }
import ./balances
import ./calendar
import ./helpers {
  Caller, Crew, banner, cancel_days, crew, move_handover, post_days, set_order, signed_in,
  take_from,
}
import ./main { play }
import ./open_days
import ./people

const last_day = 9    // that anyone posts or takes
const wall_size = 23  // The last round, on the 7th, looks at the 21st and the day after it.
const names: [Str; 4] = ["ann", "bo", "cy", "lee"]

// People are numbered from 0 to 3, and each list of days is indexed by the day of March.
data Wall {
  date: Int = 1,
  hour: Int = 9,
  handover: Int = 0,
  today: Int = 1,
  last_round: Int = 1,
  turns: List<Int> = List.filled_by(wall_size, day => (day + 3) % 4),
  holders: List<Int> = List.filled_by(wall_size, day => (day + 3) % 4),
  in_order: List<List<Int>> = List.filled(wall_size, [0, 1, 2, 3]),
  off: Set<(Int, Int)> = Set(),
  asked: Set<(Int, Int)> = Set(),
  has_left: List<Bool> = [false, false, false, false],
  tally: List<Int> = [0, 0, 0, 0],
}

fn Wall.is_away(self, who: Int, day: Int) -> Bool { @has_left[who] or @off.has((who, day)) }

fn Wall.is_open(self, day: Int) -> Bool { day >= @today and @is_away(@holders[day], day) }

fn Wall.is_free(self, who: Int, day: Int) -> Bool {
  @in_order[day].has(who) and not @is_away(who, day)
}

fn points(day: Int) -> Int {
  if day % 7 is 6 | 0 { 2 } else { 1 }
}

fn Wall.give_day(edit self, who: Int, day: Int) {
  @tally[@holders[day]] -= points(day)
  @tally[who] += points(day)
  @holders[day] = who
}

// Returns the days whose covers it cancels.
fn Wall.reorder(edit self, starts: Int, order: List<Int>) -> List<Int> {
  var canceled = List<Int>()
  for day in starts..wall_size {
    next = order[(day - starts) % order.size]
    @in_order[day] = order
    if next == @turns[day] { continue }
    if @holders[day] != @turns[day] { canceled.push(day) }
    @give_day(@turns[day], day)
    (@turns[day], @holders[day]) = (next, next)
  }

  canceled
}

fn Wall.banner(self, who: Int) -> List<Int> {
  var days = List<Int>()
  for day in @today..wall_size {
    if @asked.has((who, day)) and @is_free(who, day) { days.push(day) }
  }

  days
}

// People's numbers go by their names.
fn Wall.free_in_order(self, day: Int) -> List<Int> {
  neighbors = [day - 1, day + 1].filter(near => near > 0).map(near => @holders[near])
  [0, 1, 2, 3]
    .filter(who => @is_free(who, day))
    .sorted_by(who => (@tally[who], neighbors.has(who), who))
}

fn Wall.ask_everyone(edit self, day: Int) {
  for who in 0..4 {
    if @is_free(who, day) { @asked.add((who, day)) }
  }
}

fn Wall.make_round(edit self) {
  for day in @today..=@today + 14 {
    if not @is_open(day) { continue }
    if day <= @today + 1 { @ask_everyone(day) }
    unasked = @free_in_order(day).filter(who => not @asked.has((who, day)))
    by_sum = unasked.sorted_by(who => @tally[who] + @banner(who).sum(points))
    if by_sum.first() is some(who) { @asked.add((who, day)) }
  }
}

// A day begins at the handover on its own date. Its round is at 8:00, or then if that's later.
fn Wall.look_at_clock(edit self) {
  if @hour < @handover { return }
  @today = @date
  if @hour >= 8 and @last_round < @today {
    @make_round()
    @last_round = @today
  }
}

fn pass_hours(edit wall: Wall, count: Int) {
  scenarios.wait(1h * count + 10s)
  for _ in 0..count {
    wall.hour = (wall.hour + 1) % 24
    if wall.hour == 0 { wall.date += 1 }
    wall.look_at_clock()
  }
}

fn try_handover(edit wall: Wall, lead: Caller, hour: Handover) {
  is_refused = move_handover(lead, hour) fails _
  expect is_refused == (wall.today == wall.date and wall.hour < hour)
  if not is_refused { wall.handover = hour }
  scenarios.wait(10s)
  wall.look_at_clock()
}

test "the schedule, balances, suggestions and asks agree with a wall calendar" with scenarios {
  set_time_limit(5m)
  seed = each(1..=14)
  (has_leavers, has_handovers) = (seed > 6, seed > 10)
  play(() => {
    Crew { admin, ann, bo, cy, lee } = crew()
    var people = [ann, bo, cy, lee]
    var wall = Wall {}, rng = random.new(seed)
    for step in 1..=150 {
      (who, day) = (rng.below(4), wall.today + rng.below(last_day + 1 - wall.today))
      earlier = copy wall
      if has_handovers and step % 7 == 0 {
        pass_hours(edit wall, 1 + rng.below(7))
      } else if has_handovers and step % 9 == 0 {
        try_handover(edit wall, admin, rng.below(13))
      } else if not has_handovers and step % 25 == 0 {
        pass_hours(edit wall, 24)
      } else if step % 20 == 0 and day > wall.today {
        var order: List<Int> = [0, 1, 2, 3]
        rng.shuffle(edit order)
        order.truncate(3 + rng.below(2))
        order.retain(i => not wall.has_left[i])
        set_order(admin, day, order.map(i => people[i].id), canceling: wall.reorder(day, order))
      } else if has_leavers and step % 13 == 0 {
        person = wall.has_left.find(true) else who  // One is gone at a time.
        wall.has_left[person] = not wall.has_left[person]
        admin.send(Server.people.set_disabled(people[person].id, wall.has_left[person]))
        if not wall.has_left[person] { people[person] = signed_in(names[person]) }
      } else if rng.below(3) == 0 {
        person = if rng.below(3) == 0 { who } else { wall.holders[day] }
        if not wall.has_left[person] { switch_day_off(edit wall, people[person], person, day) }
      } else {
        is_refused = take_from(people[who], people[wall.holders[day]], day) fails _
        expect is_refused != (wall.is_open(day) and wall.is_free(who, day))
        if not is_refused { wall.give_day(who, day) }
      }

      end_asks(edit wall, earlier.holders)
      ask_at_short_notice(edit wall, earlier)
      compare(wall, people)
    }
  })
}

fn end_asks(edit wall: Wall, earlier_holders: [Int]) {
  for day in 1..wall_size {
    if wall.is_open(day) and wall.holders[day] == earlier_holders[day] { continue }
    for who in 0..4 { _ = wall.asked.swap_remove((who, day)) }
  }
}

fn ask_at_short_notice(edit wall: Wall, earlier: Wall) {
  for day in [wall.today, wall.today + 1] {
    stays_open = earlier.is_open(day) and earlier.holders[day] == wall.holders[day]
    if wall.is_open(day) and not stays_open { wall.ask_everyone(day) }
  }
}

fn switch_day_off(edit wall: Wall, person: Caller, who: Int, day: Int) {
  if wall.off.has((who, day)) {
    cancel_days(person, day)
    _ = wall.off.swap_remove((who, day))
  } else {
    post_days(person, day)
    wall.off.add((who, day))
  }
}

fn compare(wall: Wall, people: [Caller]) {
  present = wall.has_left.find(false) else never
  (viewer, ids) = (people[present], people.map(person => person.id))
  expect viewer.send(Server.team.viewer()).today == march(wall.today)
  shown = viewer.send(Server.calendar.weeks(0))[..wall_size - 1].map(day => day.on_call?.id else "")
  expect shown.join(" ") == wall.holders[1..].map(who => ids[who]).join(" ")

  standings = viewer.send(Server.balances.standings())
  for standing in standings {
    expect standing.balance == (ids.find(standing.person.id).map(who => wall.tally[who]) else 0)
  }

  for who, id in ids {
    is_listed = wall.tally[who] != 0 or not wall.has_left[who]
    expect standings.count(row => row.person.id == id) == if is_listed { 1 } else { 0 }
    if not wall.has_left[who] { expect banner(people[who]) == wall.banner(who) }
  }

  open = viewer.send(Server.open_days.list(last_day)).soonest
  for day in 1..=last_day {
    found = open.first_where(it => it.day == march(day))
    expect (found is not none) == wall.is_open(day)
    free = (found else continue).free.map(row => Int(ids.find(row.person.id) else never))
    expect free.sorted() == [0, 1, 2, 3].filter(who => wall.is_free(who, day))
    debts = free.map(who => wall.tally[who])
    expect debts == debts.sorted()
    expect free == wall.free_in_order(day)
  }
}
