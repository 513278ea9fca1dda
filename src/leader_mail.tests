import server/scenarios { kill, listen_at, mail_relay_address, set_peer, start, wait, write_bytes }
import ./account { signed_in }
import ./mailing { Postbox, reader_of }
import ./main { play }
import ./notices
import ./people { invited, phone_only }
import ./scenes {
  Trip, ask_ann, ask_bo, call_off_trip, outage, posting, set_left_by, unanswered_trip,
}
import ./roles
import ./board
import ./corrections

with scenarios

const stopped: Text = "lee: Calls have stopped"
const overdue: Text = "lee: Overdue"
const all_heard: Text = "lee: Everyone has heard"
const not_all_heard: Text = "lee: Not everyone has heard"

// Only Pat has yet to hear, and nobody has offered to make calls.
fn uncalled_trip(needed_in: Duration? = none) -> Trip {
  trip = call_off_trip(["Ann", "Bo"], ["Pat"], needed_in: needed_in)
  for name in ["Ann", "Bo"] { trip.acknowledge(name) }
  trip
}

fn set_role(trip: Trip, name: Str, role: roles.Role) {
  signed_in("admin").send(Server.people.set_role(trip.id(name), role))
}

// ## Calls have stopped

test "the leader is told once for each spell in which the calls have stopped" {
  play(() => {
    trip = unanswered_trip()
    var postbox = Postbox()
    expect postbox.mail_at(15m) == [ask_ann, ask_bo]
    since = copy postbox.since
    expect postbox.mail_at(20m) == [stopped]
    lines = since.outgoing_calls("MAIL")[0].body.lines().map(line => Text(line))
    expect lines.has("3 of 4 have heard. Still to reach:") and lines.has("- Pat")
    expect postbox.mail_by(2h) == []
    for name in ["Ann", "Bo"] { expect trip.card(name).help is :offered }

    trip.ready("Ann")
    expect trip.list_of("Ann") == ["Pat"]
    trip.miss("Ann", "Pat")
    expect trip.readiness_of("Bo") is :wanted
    expect postbox.mail_at(2h + 15m) == [ask_ann]
    expect postbox.mail_at(2h + 20m) == [stopped]
  })
}

test "the 20 minutes begin when a caller goes quiet, and that caller isn't mailed" {
  play(() => {
    trip = uncalled_trip()
    trip.volunteer("Ann")
    var postbox = Postbox()
    postbox.wait_until(15m)
    expect trip.readiness_of("Ann") is :active
    for time in [19m, 21m] {
      postbox.wait_until(time)
      trip.ready("Ann")
    }

    expect postbox.mail_at(40m) == [stopped] and postbox.mail_by(2h) == []
  })
}

type Obstacle = paused | left | wrong_number | no_number | other_news

test "a wrong or missing number counts, but not someone who is paused, has left or is being rung" {
  play(() => {
    trip = uncalled_trip()
    obstacle = each(Obstacle.all)
    match obstacle {
      :paused => trip.set_paused("Pat", true)
      :left => trip.set_left("Pat", true)
      :wrong_number => trip.miss("Lee", "Pat", kind: :wrong_number)
      :no_number => trip.set_number("Pat", none)
      :other_news => {
        wait(1m)
        trip.with_more_news().volunteer("Ann")
      }
    }

    var postbox = Postbox()
    expect postbox.mail_by(21m)
      == if obstacle is :wrong_number | :no_number { [stopped] } else { [] }
  })
}

test "a report has the headline, the count, ten names and a link, and no number or reply" {
  play(() => {
    names = List.filled_by(13, i => Text("Walker {i + 10}"))
    trip = call_off_trip(["Ann"], names)
    trip.client("Ann").send(Server.board.acknowledge(trip.notice_id, false, "I'm unwell"))
    trip.set_paused("Walker 10", true)
    trip.reach("Lee", "Walker 11")
    var postbox = Postbox()
    postbox.wait_until(21m)
    [letter] = postbox.take_all() else panic("Lee gets one letter")
    expect letter.body.trim().lines().map(line => Text(line))
      == [
        "Trip is off",
        "",
        "Nobody has had a call to make about this for 20 minutes or more.",
        "",
        "3 of 15 have heard. Still to reach:",
      ]
        + names[2..12].map(name => Text("- {name}"))
        + [
          "and 2 more",
          "",
          "See how things stand:",
          "https://app.example/notices/{trip.notice_id}",
        ]
    expect trip.card("Lee").news.heard_count == 3
  })
}

// ## Overdue

test "every leader is told if the author is no longer one, and a restart sends nothing more" {
  play(() => {
    _ = invited("Kim", :leader)
    (_, gone_id) = invited("Gone", :leader)
    admin = signed_in("admin")
    set_left_by(admin, gone_id, true)
    trip = uncalled_trip(needed_in: 30m)
    var postbox = Postbox()
    postbox.wait_until(10m)
    if each(true, false) {
      set_role(trip, "Lee", :member)
    } else {
      set_left_by(admin, trip.id("Lee"), true)
    }

    expect postbox.mail_at(20m) == ["admin: Calls have stopped", "kim: Calls have stopped"]
    expect postbox.mail_at(30m) == ["admin: Overdue", "kim: Overdue"]
    postbox.wait_until(35m)
    outage(1s)
    expect postbox.mail_by(2h) == []
  })
}

test "a notice is overdue if anyone at all is unreached as the deadline passes, and not after it" {
  play(() => {
    trip = uncalled_trip(needed_in: 1m)
    var postbox = Postbox()
    trip.set_paused("Pat", true)
    trip.reach("Lee", "Pat")
    undone_at = each(50s, 70s)
    postbox.wait_until(undone_at)
    trip.undo("Lee", "Pat")
    expect postbox.mail_by(80s) == if undone_at < 1m { [overdue] } else { [] }
    trip.reach("Lee", "Pat")
    trip.undo("Lee", "Pat")
    expect postbox.mail_by(1h) == []
  })
}

// ## Everyone has heard

test "the leader is told that everyone has heard after 2 minutes, and again if that's undone" {
  play(() => {
    trip = uncalled_trip()
    trip.volunteer("Ann")
    var postbox = Postbox()
    postbox.wait_until(5m)
    trip.reach("Ann", "Pat")
    postbox.wait_until(6m)
    trip.undo("Ann", "Pat")
    postbox.wait_until(7m)
    trip.reach("Ann", "Pat")
    expect postbox.mail_at(9m) == [all_heard] and postbox.mail_by(30m) == []

    trip.undo("Lee", "Pat")
    wait(5s)
    expect postbox.since.outgoing_calls("MAIL lee@example.com")[0].body.contains("- Pat")
    expect postbox.mail_now() == [ask_ann, not_all_heard]
    expect trip.status_of("Pat") == :waiting and trip.readiness_of("Ann") is :wanted
    postbox.wait_until(32m)
    trip.reach("Ann", "Pat")
    expect postbox.mail_at(34m) == [all_heard] and postbox.mail_by(2h) == []
  })
}

test "the mails about a missed deadline, a late call and its undo each say how things stand" {
  play(() => {
    trip = call_off_trip([], ["Pat"], needed_in: 5m)
    var postbox = Postbox()
    postbox.wait_until(5m + 5s)
    trip.reach("Lee", "Pat")
    wait(2m + 5s)
    trip.undo("Lee", "Pat")
    wait(5s)

    pat_is_left = "1 of 2 have heard. Still to reach:\n- Pat"
    link = "See how things stand:\nhttps://app.example/notices/{trip.notice_id}"
    mails = postbox.take_all()
    expect mails.map(it => "{reader_of(it)}: {it.header("subject")}")
      == [overdue, all_heard, not_all_heard]
    expect mails.map(it => it.body.trim().lines().join("\n"))
      == [
        "The deadline has passed, and not everyone has heard.\n\n{pat_is_left}",
        "There's nobody left to phone about this.\n\n2 of 2 have heard.",
        "It seemed that everyone had heard, but a call has been undone or someone has been added.\n\n{pat_is_left}",
      ].map(news => Text("Trip is off\n\n{news}\n\n{link}"))
  })
}

// Lee has reached the last person, and has been told that everyone has heard.
fn finished_trip() -> (Trip, Postbox) {
  trip = uncalled_trip()
  trip.reach("Lee", "Pat")
  var postbox = Postbox()
  expect postbox.mail_at(2m) == [all_heard]
  (trip, postbox)
}

test "adding people after that is corrected once, even across a restart" {
  play(() => {
    var (trip, postbox) = finished_trip()
    outage(1m)
    for name in ["Quin", "Rua"] {
      trip.lee.send(Server.notices.add_people(trip.notice_id, [phone_only(trip.lee, name)]))
    }

    expect postbox.mail_now() == [not_all_heard]
  })
}

test "there's nothing to correct if the mail never went" {
  play(() => {
    trip = uncalled_trip()
    trip.reach("Lee", "Pat")
    var postbox = Postbox()
    set_peer("smtp", each(:down, :status(451), :status(421)))
    postbox.wait_until(3m)
    trip.undo("Lee", "Pat")
    set_peer("smtp", :ok)
    expect postbox.mail_by(20m) == []
  })
}

test "a correction that's dropped is sent if someone is unreached again" {
  play(() => {
    var (trip, postbox) = finished_trip()
    set_peer("smtp", :down)
    trip.undo("Lee", "Pat")
    trip.reach("Lee", "Pat")
    set_peer("smtp", :ok)
    expect postbox.mail_by(3m + 30s) == []
    trip.undo("Lee", "Pat")
    expect postbox.mail_now() == [not_all_heard]
  })
}

test "if the author who was told is no longer a leader, the others are told, and then they are" {
  play(() => {
    var (trip, postbox) = finished_trip()
    set_role(trip, "Lee", :member)
    signed_in("admin").send(Server.corrections.not_reached(trip.notice_id, trip.id("Pat")))
    expect postbox.mail_now() == ["admin: Not everyone has heard"]
    set_role(trip, "Lee", :leader)
    expect postbox.mail_now() == [not_all_heard]
  })
}

test "a leader who was told in the author's place is told again, though the author is back" {
  play(() => {
    trip = uncalled_trip()
    trip.reach("Lee", "Pat")
    set_role(trip, "Lee", :member)
    var postbox = Postbox()
    expect postbox.mail_at(2m) == ["admin: Everyone has heard"]
    set_role(trip, "Lee", :leader)
    signed_in("admin").send(Server.corrections.not_reached(trip.notice_id, trip.id("Pat")))
    expect postbox.mail_now() == ["admin: Not everyone has heard", not_all_heard]
  })
}

test "an undo while the relay is slow to take the mail is corrected after it" {
  play(() => {
    trip = uncalled_trip()
    trip.reach("Lee", "Pat")
    var postbox = Postbox()
    set_peer("smtp", :slow(20s))
    postbox.wait_until(2m + 10s)
    trip.undo("Lee", "Pat")
    postbox.wait_until(5m)
    expect postbox.take_all().map(it => it.header("subject"))
      == ["Everyone has heard", "Not everyone has heard"]
  })
}

// Plays the relay's next line by hand, and returns what the server says to it.
fn relay_says(line: Str) -> Text { write_bytes("relay", "{line}\r\n", 2s).bytes().utf8_lossy() }

// Everyone has heard, and the relay is about to be sent the text of the mail that says so.
fn trip_with_mail_under_way() -> (Trip, Postbox) {
  trip = uncalled_trip()
  trip.reach("Lee", "Pat")
  var postbox = Postbox()
  kill()
  listen_at("relay", 2525)
  start(["SMTP=127.0.0.1:2525"])
  postbox.wait_until(2m)
  for line in ["220 hello", "250 hello", "250 ok", "250 ok"] { _ = relay_says(line) }
  (trip, postbox)
}

type Ending = undone_first | refused | cut_off

test "only a mail that the relay may have taken is corrected" {
  play(() => {
    var (trip, postbox) = trip_with_mail_under_way()
    ending = each(Ending.all)
    if ending is :undone_first { trip.undo("Lee", "Pat") }
    expect relay_says("354 go on").ends_with("\r\n.\r\n") == (ending is not :undone_first)
    if ending is :refused { _ = relay_says("451 try later") }

    wait(5s)
    trip.undo("Lee", "Pat")
    kill()
    start(["SMTP={mail_relay_address("smtp")}"])
    expect postbox.mail_by(15m) == if ending is :cut_off { [not_all_heard] } else { [] }
  })
}

test "a mail that the relay may have taken is corrected, even if a second try is refused" {
  play(() => {
    var (trip, postbox) = trip_with_mail_under_way()
    expect relay_says("354 go on").ends_with("\r\n.\r\n")
    kill()
    set_peer("smtp", each(:down, :status(451)))
    start(["SMTP={mail_relay_address("smtp")}"])
    postbox.wait_until(8m)
    trip.undo("Lee", "Pat")
    set_peer("smtp", :ok)
    expect postbox.mail_by(15m) == [not_all_heard]
  })
}

test "whatever fails, the leader isn't left thinking that everyone has heard" {
  set_time_limit(5m)
  play(() => {
    trip = call_off_trip([], ["Pat"])
    trip.reach("Lee", "Pat")
    var postbox = Postbox()
    postbox.wait_until(2m - 1s)
    undoing = Server.corrections.not_reached(trip.notice_id, trip.id("Pat"))
    simulate(() => {
      wait(1500ms)
      _ = trip.lee.post_call(undoing)
      wait(500ms)
    })

    trip.lee.send(undoing)
    wait(12m)
    subjects = postbox.take_all().map(it => it.header("subject"))
    if subjects.has("Everyone has heard") {
      expect subjects.last_where(it => it != "Calls have stopped") == "Not everyone has heard"
    }
  })
}

// ## Outages

test "mail that fell due while the server was down is sent as it starts" {
  play(() => {
    _ = unanswered_trip()
    var postbox = Postbox()
    postbox.wait_until(5m)
    outage(20m)
    expect postbox.mail_now() == [ask_ann, ask_bo, stopped]
    outage(1m)
    expect postbox.mail_by(1h) == []
  })
}

type Meanwhile = nothing | restart | closed | replaced | demoted | calls_resume

test "mail that's held up is sent within a minute of the relay's return, unless it's out of date" {
  play(() => {
    trip = unanswered_trip()
    var postbox = Postbox()
    postbox.wait_until(14m)
    set_peer("smtp", :down)
    postbox.wait_until(30m)
    meanwhile = each(Meanwhile.all)
    match meanwhile {
      :nothing => {}
      :restart => outage(1m)
      :closed => trip.lee.send(Server.notices.close(trip.notice_id, [trip.id("Pat")]))
      :replaced => {
        _ = trip.lee.send(Server.notices.post_update(trip.notice_id, posting("Back on")))
      }
      :demoted => set_role(trip, "Lee", :member)
      :calls_resume => {
        trip.ready("Ann")
        trip.miss("Ann", "Pat")
      }
    }

    postbox.wait_until(40m)
    set_peer("smtp", :ok)
    expect postbox.mail_by(41m).filter(it => not it.ends_with("Back on")) == match meanwhile {
      :nothing | :restart => [ask_ann, ask_bo, stopped]
      :closed | :replaced => []
      :demoted => [ask_ann, ask_bo]
      :calls_resume => [ask_bo]
    }

    if meanwhile is :closed { expect postbox.mail_by(3h) == [] }
  })
}
