import server/scenarios { Checkpoint, checkpoint, set_peer, wait }
import ./main { play }
import ./notices { Audience, Posting }
import ./scenes { call_off_trip, posting }
import ./progress

with scenarios

fn mail_to(since: Checkpoint, login: Str) -> List<Text> {
  since.outgoing_calls("MAIL {login}@example.com").map(call => call.body)
}

test "each member on a notice is emailed once, and still has to acknowledge it" {
  play(() => {
    trip = call_off_trip(["Ann", "Bo"], ["Pat"])
    wait(1m)
    since = checkpoint()
    audience: Audience = :chosen([trip.id("Ann"), trip.id("Ann"), trip.id("Pat")])
    id = trip.lee.send(Server.notices.post(audience, posting("Hut is full\r\nBcc: ō@example.com")))
    wait(1m)

    [letter] = mail_to(since, "ann") else panic("Ann gets one letter")
    expect letter.contains("The river is up.") and letter.contains("https://app.example")
    expect since.outgoing_calls("MAIL").size == 1
    expect trip.lee.send(Server.progress.of_notice(id)).news.heard_count == 1

    trip.lee.send(Server.notices.add_people(id, [trip.id("Ann"), trip.id("Bo")]))
    wait(1m)
    expect mail_to(since, "ann").size == 1 and mail_to(since, "bo").size == 1
  })
}

test "news that's replaced while the mail is down is never sent" {
  play(() => {
    trip = call_off_trip(["Ann"], [])
    wait(1m)
    set_peer("smtp", :down)
    id = trip.lee.send(Server.notices.post(:chosen([trip.id("Ann")]), posting("Hut is full")))
    _ = trip.lee.send(Server.notices.post_update(id, Posting {
      headline: "Hut",
      message: "There's room.",
    }))

    wait(1m)
    since = checkpoint()
    set_peer("smtp", :ok)
    wait(15m)
    [letter] = mail_to(since, "ann") else panic("Ann gets one letter")
    expect letter.contains("There's room.")
  })
}
