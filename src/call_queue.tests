import server/scenarios { anonymous, checkpoint, kill, start, wait }
import ./account { mailed_code, signed_in }
import ./mailing { Postbox }
import ./main { play }
import ./notices
import ./people { invited, phone_of, phone_only }
import ./scenes { Trip, posting }
import ./reset

with scenarios

// Ann, Bo, Cy and Di can sign in. Ivy was invited this long before the news, and then came Sam, who
// has no address. This also returns the code in Ivy's invitation.
fn trip_with_ivy(invited_before: Duration) -> (Trip, Text) {
  lee = invited("Lee", :leader).0
  var ids = Map.of(["Ann", "Bo", "Cy", "Di"], name => (Text(name), invited(name).1))
  since = checkpoint()
  ids["Ivy"] = lee.send(Server.people.add("Ivy", phone_of("Ivy"), "ivy@example.com"))
  code = mailed_code("ivy", since)
  ids["Sam"] = phone_only(lee, "Sam")
  kill()
  wait(invited_before)
  start([])

  var postbox = Postbox()
  notice_id = signed_in("lee").send(Server.notices.post(:chosen(ids.values()), posting("Off")))
  expect postbox.mail_now().has("ivy: Off")
  clients = Map.of(["Ann"], name => (Text(name), signed_in("ann")))
  (Trip { lee, notice_id, ids, clients }, code)
}

test "someone who hasn't used their invitation is phoned as early as those with no account" {
  play(() => {
    (trip, _) = trip_with_ivy(each(1m, 192h))
    trip.volunteer("Ann")
    expect trip.list_of("Ann").sorted() == ["Bo", "Ivy", "Sam"]
  })
}

test "setting a password puts them with the others who have one, but doesn't move their call" {
  play(() => {
    (trip, code) = trip_with_ivy(1m)
    has_offered = each(true, false)
    if has_offered { trip.volunteer("Ann") }
    anonymous().send(Server.reset.set_password(code, "a-password"))
    if not has_offered { trip.volunteer("Ann") }
    expect trip.list_of("Ann").sorted() == ["Bo", if has_offered { "Ivy" } else { "Cy" }, "Sam"]
  })
}
