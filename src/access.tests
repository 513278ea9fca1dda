import server/access_test { Customer }
import server/scenarios { anonymous }
import server/two_worlds
import ./account { joined, signed_in }
import ./main { play }
import ./notices { Audience, posting }
import ./people { invited, phone_only }
import ./phoning
import ./state { ReplyText }
import ./board

// This fails if a user can see or change what's another's, or use what's only for staff. It finds
// each export by itself, so keep it when you replace the example. If the app is meant to share
// something, list that here.
test "each route keeps users apart" with scenarios {
  set_time_limit(5m)
  access_test.run(play, set_up_users, [:shared("/_calls/reset/*")])
}

// The test above lets a `:shared` route send anything. This one plays a scene twice, changing only
// a secret, and fails if any route then sends an outsider something different. Copy it for each
// thing that your app hides, such as a private title or a bid.
test "only a leader can tell what a member's email address and number are" with scenarios {
  set_time_limit(5m)
  two_worlds.run(play, worlds => {
    (admin, (bo, _)) = (signed_in("admin"), invited("bo"))
    _ = worlds.secretly_either(
      owner: admin,
      outsiders: [bo, anonymous()],
      () => admin.post_call(Server.people.add("Ann", "021 555 0123", "ann@example.com")),
      () => admin.post_call(Server.people.add("Ann", "021 555 0199", "amy@example.com")),
    )
  })
}

// List what a lower role may use after `except`, so that a route that's added later is refused too.
const only_for_admins = """
  /_calls/people/* except /_calls/people/list /_calls/people/invite /_calls/people/add
  /_calls/people/add_list /_calls/people/update /_calls/people/set_left
  """

// This is called for each of two users, on one server. If the test can't make an export work, it
// prints a line to add here, and a release waits for that.
fn set_up_users(name: Str) -> Customer {
  ((first_session, user_id), signed_out, admin) =
    (invited(name), joined("old-{name}"), signed_in("admin"))
  expect signed_out.post("/_calls/sign_out", "").status() == 204
  ((clerk, _), (leaver, leaver_id)) =
    (invited("clerk-{name}", :leader), invited("left-{name}", :leader))
  first_session.send(Server.account.change_password("a-password", "a-password"))
  (user, callee_id) = (signed_in(name), phone_only(admin, "callee-{name}"))
  audience: Audience = :chosen([user_id, leaver_id, callee_id])
  old_id = admin.send(Server.notices.post(audience, posting("Old news for {name}")))
  notice_id = admin.send(Server.notices.post_update(old_id, posting("News for {name}")))
  user.send(Server.board.acknowledge(notice_id, true, ReplyText.of("Thanks from {name}")))
  user.send(Server.phoning.missed(notice_id, callee_id, :no_answer))
  _ = user.send(Server.phoning.reached(notice_id, callee_id, ReplyText.of("Told by {name}")))
  Customer {
    people: [user],
    staff: [copy admin, copy clerk],  // They may see every user's data.
    staff_only: [
      "/_calls/people/*", "/_calls/notices/*", "/_calls/progress/*",
      "/_calls/corrections/set_paused",
    ],
    refused: [(signed_out, "/_calls/account/me"), (clerk, only_for_admins)],
    leavers: [(leaver, admin.new_call(Server.people.set_left(leaver_id, true)))],
  }
}
