import calls { Edit }
import server/access_test { Customer }
import server/request_search
import server/scenarios { anonymous }
import server/two_worlds
import ./account { joined, signed_in }
import ./main { play }
import ./notices { Audience }
import ./people { invited, phone_of, phone_only }
import ./phoning
import ./roll { Details }
import ./scenes { Trip, call_off_trip, posting }
import ./state { ReplyText }
import ./board
import ./corrections

// This fails if a user can see or change what's another's, or use what's only for staff. It finds
// each export by itself, so keep it when you replace the example. If the app is meant to share
// something, list that here.
test "each route keeps users apart" with scenarios {
  set_time_limit(5m)
  access_test.run(play, set_up_users, [:shared("/_calls/reset/*")])
}

// Each of the next tests plays a scene twice, changing only a secret, and fails if any route then
// sends an outsider something different.
test "a member can't tell the number or the address of someone who isn't on their list"
    with scenarios {
  set_time_limit(5m)
  two_worlds.run(play, worlds => {
    trip = busy_trip()
    _ = worlds.secretly_either(
      owner: trip.lee,
      outsiders: [trip.client("Ann"), anonymous()],
      () => trip.lee.post_call(Server.people.add("Zoe", "021 555 0123", "zoe@example.com")),
      () => trip.lee.post_call(Server.people.add("Zoe", "021 555 0199", "zed@example.com")),
    )
    try_corrections(trip, "Ann")
  })
}

test "a volunteer can't tell the number of someone whom another has phoned" with scenarios {
  set_time_limit(5m)
  two_worlds.run(play, worlds => {
    trip = busy_trip()
    trip.reach("Ann", "Pat")
    pat = Details { name: "Pat", phone: phone_of("Pat") }
    change_to = [
      Details { name: "Pat", phone: "03 555 0101" },
      Details { name: "Pat", phone: "03 555 0102" },
    ]
    _ = worlds.secretly_either(
      owner: trip.lee,
      outsiders: [trip.client("Bo"), anonymous()],
      () => trip.lee.post_call(Server.people.update(trip.id("Pat"), Edit.of(pat, change_to[0]))),
      () => trip.lee.post_call(Server.people.update(trip.id("Pat"), Edit.of(pat, change_to[1]))),
    )
    try_corrections(trip, "Bo")
  })
}

test "a caller can't tell that someone who isn't on their list has moved in with someone who is"
    with scenarios {
  set_time_limit(5m)
  name = each("Quin", "Rua")
  two_worlds.run(play, worlds => {
    // Ann has had Quin's call, and has never had Rua's.
    trip = call_off_trip(["Ann"], ["Pat", "Quin", "Rua"])
    trip.set_paused("Rua", true)
    trip.volunteer("Ann")
    trip.set_paused("Quin", true)
    saved = Details { name, phone: phone_of(name) }
    edits = [phone_of("Pat"), "03 555 0102"].map(phone => Edit.of(saved, Details { name, phone }))
    _ = worlds.secretly_either(
      owner: trip.lee,
      outsiders: [trip.client("Ann"), anonymous()],
      () => trip.lee.post_call(Server.people.update(trip.id(name), edits[0])),
      () => trip.lee.post_call(Server.people.update(trip.id(name), edits[1])),
    )
    try_corrections(trip, "Ann")
  })
}

test "another member can't tell that someone has replied" with scenarios {
  set_time_limit(5m)
  two_worlds.run(play, worlds => {
    trip = busy_trip()
    _ = worlds.secretly(
      owner: trip.client("Bo"),
      outsiders: [trip.client("Ann"), anonymous()],
      () => trip.client("Bo")
        .post_call(Server.board.acknowledge(trip.notice_id, false, "I'm unwell")),
    )
    try_corrections(trip, "Ann")
  })
}

// Ann and Bo are both volunteers, and Pat is on Ann's list.
fn busy_trip() -> Trip {
  trip = call_off_trip(["Ann", "Bo"], ["Pat"])
  for name in ["Ann", "Bo"] { trip.volunteer(name) }
  trip
}

// two_worlds can't make up arguments for these.
fn try_corrections(trip: Trip, outsider: Str) {
  (client, pat_id) = (trip.client(outsider), trip.id("Pat"))
  expect client.post_call(Server.corrections.set_paused(trip.notice_id, pat_id, true)).status()
    == 403
  expect client.post_call(Server.corrections.not_reached(trip.notice_id, pat_id)).status() == 403
  expect client.post_call(Server.notices.close(trip.notice_id, [pat_id])).status() == 403
  expect client.post_call(Server.people.add_list("Yan, 03 555 0103")).status() == 403
}

test "a caller has someone's number only while they're on the list" with scenarios {
  play(() => {
    trip = busy_trip()
    expect sees_pats_number(trip, "Ann") and not sees_pats_number(trip, "Bo")
    trip.miss("Ann", "Pat")
    expect sees_pats_number(trip, "Bo") and not sees_pats_number(trip, "Ann")
  })
}

fn sees_pats_number(trip: Trip, name: Str) -> Bool {
  trip.client(name).post_call(Server.board.cards()).contains(phone_of("Pat"))
}

test "no request breaks a rule, or makes the server panic" (seed: request_search.Seed)
    with scenarios {
  set_time_limit(5m)
  request_search.run(play, seed, set_up_users)
}

// List what a lower role may use after `except`, so that a route that's added later is refused too.
const only_for_admins = """
  /_calls/people/* except /_calls/people/list /_calls/people/invite /_calls/people/add
  /_calls/people/add_list /_calls/people/update /_calls/people/set_left
  """

// This is called for each of two users, on one server. If the test can't make an export work, it
// prints a line to add here, and a release waits for that.
fn set_up_users(name: Str) -> Customer {
  ((first_session, user_id), signed_out, admin) =
    (invited(name), joined("old-{name}"), signed_in("admin"))
  expect signed_out.post("/_calls/sign_out", "").status() == 204
  ((clerk, _), (leaver, leaver_id)) =
    (invited("clerk-{name}", :leader), invited("left-{name}", :leader))
  first_session.send(Server.account.change_password("a-password", "a-password"))
  (user, callee_id) = (signed_in(name), phone_only(admin, "callee-{name}"))
  housemate_ids = ["partner", "child"].map(it => phone_only(admin, "{it}-{name}"))
  audience: Audience = :chosen([user_id, leaver_id, callee_id] + housemate_ids)
  old_id = admin.send(Server.notices.post(audience, posting("Old news for {name}")))
  notice_id = admin.send(Server.notices.post_update(old_id, posting("News for {name}")))
  user.send(Server.board.acknowledge(notice_id, true, ReplyText.of("Thanks from {name}")))
  _ = user.send(Server.phoning.missed(notice_id, callee_id, :no_answer))
  _ = user.send(Server.phoning.reached(notice_id, callee_id, ReplyText.of("Told by {name}"), []))
  user.send(Server.corrections.not_reached(notice_id, callee_id))
  _ = user.send(Server.phoning.reached(notice_id, callee_id, none, housemate_ids))
  user.send(Server.corrections.not_reached(notice_id, callee_id, housemate_ids))
  _ = user.send(Server.phoning.reached(notice_id, callee_id, none, []))
  _ = admin.send(Server.people.add_list("pasted-{name}, 03 555 0100"))
  spare_id = admin.send(Server.notices.post(:chosen([user_id]), posting("Spare news for {name}")))
  admin.send(Server.notices.close(spare_id, [user_id]))
  Customer {
    people: [user],
    staff: [copy admin, copy clerk],  // They may see every user's data.
    staff_only: [
      "/_calls/people/*", "/_calls/notices/*", "/_calls/progress/*",
      "/_calls/corrections/set_paused",
    ],
    refused: [(signed_out, "/_calls/account/me"), (clerk, only_for_admins)],
    leavers: [(leaver, admin.new_call(Server.people.set_left(leaver_id, true)))],
  }
}
