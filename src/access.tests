import server/access_test { Customer }
import server/scenarios { anonymous }
import server/two_worlds
import ../share/days { march }
import ./account { joined, signed_in }
import ./main { play }
import ./people { invited }
import ./team { set_order }
import ./time_off

// This fails if a user can see or change what's another's, or use what's only for leads. It finds
// each export by itself. What the team is meant to share is listed here.
test "each route keeps users apart" with scenarios {
  set_time_limit(5m)
  access_test.run(play, set_up_users, [
    :shared("/_calls/account/join"),
    :shared("/_calls/reset/*"),
    :shared("/_calls/orders/plan"),
    :shared("/_calls/team/members"),
    :shared("/_calls/time_off/upcoming"),
  ])
}

// The test above lets a `:shared` route send anything. This one plays a scene twice, changing only
// a secret, and fails if any route then sends an outsider something different. Copy it for each
// thing that your app hides, such as a private title or a bid.
test "only leads can tell what a member's email address is" with scenarios {
  set_time_limit(5m)
  two_worlds.run(play, worlds => {
    (admin, (bo, _)) = (signed_in("admin"), invited("bo"))
    _ = worlds.secretly_either(
      owner: admin,
      outsiders: [bo, anonymous()],
      () => admin.post_call(Server.people.invite("Ann", "ann@example.com", :engineer)),
      () => admin.post_call(Server.people.invite("Ann", "amy@example.com", :engineer)),
    )
  })
}

// List what a lower role may use after `except`, so that a route that's added later is refused too.
const only_for_admins = """
  /_calls/people/* except /_calls/people/list /_calls/people/invite /_calls/people/withdraw
  /_calls/people/set_disabled
  """

// This is called for each of two users, on one server. If the test can't make an export work, it
// prints a line to add here, and a release waits for that.
fn set_up_users(name: Str) -> Customer {
  ((user, user_id), signed_out, admin) = (invited(name), joined("old-{name}"), signed_in("admin"))
  expect signed_out.post("/_calls/sign_out", "").status() == 204
  ((lead, _), (leaver, leaver_id)) = (invited("lead-{name}", :lead), invited("left-{name}", :lead))
  set_order(admin, 1, [user_id, leaver_id])
  admin.send(Server.team.set_zone("UTC"))
  user.send(Server.time_off.post(user_id, march(1), march(3), "Away"))
  user.send(Server.time_off.cancel(user_id, march(3), march(3)))
  Customer {
    people: [user],
    staff: [copy admin, copy lead],  // They may see every user's data.
    staff_only: [
      "/_calls/people/*", "/_calls/orders/set", "/_calls/team/set_zone", "/_calls/team/zones",
    ],
    refused: [(signed_out, "/_calls/team/viewer"), (lead, only_for_admins)],
    leavers: [(leaver, admin.new_call(Server.people.set_disabled(leaver_id, true)))],
  }
}
