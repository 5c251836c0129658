import server/access_test { Customer }
import server/request_search
import server/scenarios { anonymous }
import server/two_worlds
import ../share/days { march }
import ./helpers {
  Caller, ask_for, cancel_days, cover_for, decline_from, disable, invited, move_to_zone, post_days,
  set_order, signed_in, withdraw_day,
}
import ./main { play }
import ./people
import ./time_off
import ./asks

// This fails if a visitor or someone who has left gets in, or if a role can use what's above it. It
// finds each export by itself. The team shares all of its data, in replies and in mail.
test "each route refuses those that it isn't for" with scenarios {
  set_time_limit(5m)
  access_test.run(play, set_up_users, [:shared("/*")])
}

// The test above lets a `:shared` route send anything. This one plays a scene twice, changing only
// a secret, and fails if any route then sends an outsider something different.
test "only leads can tell what a member's email address is" with scenarios {
  set_time_limit(5m)
  two_worlds.run(play, worlds => {
    (admin, bo, cy) = (signed_in("admin"), invited("bo"), invited("cy"))
    _ = worlds.secretly_either(
      owner: admin.client,
      outsiders: [bo.client, anonymous()],
      () => admin.post_call(Server.people.invite("Ann", "ann@example.com", :engineer)),
      () => admin.post_call(Server.people.invite("Ann", "amy@example.com", :engineer)),
    )
    use_the_schedule(admin, bo, cy, 1)
  })
}

test "a visitor or someone who has left can't tell who is away" with scenarios {
  set_time_limit(5m)
  two_worlds.run(play, worlds => {
    (admin, ann, leaver) = (signed_in("admin"), invited("ann"), invited("bo"))
    set_order(admin, 1, [ann.id, leaver.id])
    disable(admin, leaver)
    _ = worlds.secretly(
      owner: ann.client,
      outsiders: [leaver.client, anonymous()],
      () => ann.post_call(Server.time_off.post(ann.id, march(3), march(4), "Surgery")),
    )

    // The test can't guess this call's arguments.
    for outsider in [leaver.client, anonymous()] {
      _ = outsider.post_call(Server.asks.decline(march(3), ann.id))
    }
  })
}

// The proofs say nothing of a call that panics, or of the rule that ties profiles to accounts.
// `join` is tried too, but it only refuses, so it isn't expected to save anything.
test "no request panics or breaks a rule" (seed: request_search.Seed) with scenarios {
  set_time_limit(10m)
  request_search.run(play, seed, set_up_users, except: ["POST /_calls/account/join"])
}

// List what a lower role may use after `except`, so that a route that's added later is refused too.
const only_for_admins = """
  /_calls/people/* except /_calls/people/list /_calls/people/invite /_calls/people/withdraw
  /_calls/people/set_disabled
  """

const only_for_leads = """
  /_calls/people/* /_calls/orders/set /_calls/team/set_zone /_calls/team/zones
  /_calls/team/set_handover
  """

const only_for_the_team = """
  /_calls/* except /_calls/account/join /_calls/account/sign_in /_calls/reset/* /_calls/sign_out
  /_calls/account/has_no_accounts
  """

// This is called for each of two users, on one server. If the test can't make an export work, it
// prints a line to add here, and a release waits for that.
fn set_up_users(name: Str) -> Customer {
  (user, signed_out, admin) = (invited(name), invited("old-{name}"), signed_in("admin"))
  expect signed_out.client.post("/_calls/sign_out", "").status() == 204
  (lead, leaver) = (invited("lead-{name}", :lead), invited("left-{name}", :lead))
  use_the_schedule(
    admin,
    user,
    invited("mate-{name}"),
    if name == access_test.names[0] { 1 } else { 21 },
  )
  disable(admin, leaver)
  Customer {
    people: [user.client],
    staff: [admin.client, lead.client],  // They may see every user's data.
    staff_only: only_for_leads.words().list().map(route => Text(route)),
    refused: [
      (signed_out.client, only_for_the_team),
      (leaver.client, only_for_the_team),
      (user.client, only_for_leads),
      (lead.client, only_for_admins),
    ],
  }
}

// Makes the calls whose arguments have to agree, which the tests above can't guess.
fn use_the_schedule(lead: Caller, user: Caller, mate: Caller, first_day: Int) {
  move_to_zone(lead, "UTC")
  set_order(lead, first_day, [user.id, mate.id])
  cover_for(user, mate, first_day + 1)
  post_days(user, first_day + 2, last: first_day + 6, note: "Away")
  ask_for(user, mate, first_day + 2)
  post_days(mate, first_day + 7)
  ask_for(mate, user, first_day + 7)
  decline_from(user, mate, first_day + 7)
  withdraw_day(user, first_day + 6)
  cancel_days(user, first_day + 5)
}
