import calls { Edit }
import server/scenarios { kill, set_peer, start, wait }
import ./account { signed_in }
import ./letters { postbox }
import ./main { play }
import ./notices { posting }
import ./people { invited, phone_of }
import ./readiness { unanswered_trip }
import ./roll { Details }
import ./scenes { Trip, call_off_trip }
import ./timers { outage }
import ./volunteer_mail { ask_ann, ask_bo }
import ./roles
import ./board

with scenarios

const stopped: Text = "lee: Calls have stopped"
const overdue: Text = "lee: Overdue"

// Only Pat has yet to hear, and nobody has offered to make calls.
fn uncalled_trip(needed_in: Duration? = none) -> Trip {
  trip = call_off_trip(["Ann", "Bo"], ["Pat"], needed_in: needed_in)
  for name in ["Ann", "Bo"] { trip.acknowledge(name) }
  trip
}

fn set_role(trip: Trip, name: Str, role: roles.Role) {
  signed_in("admin").send(Server.people.set_role(trip.id(name), role))
}

// ## Calls have stopped

test "the leader is told once for each spell in which the calls have stopped" {
  play(() => {
    trip = unanswered_trip()
    var post = postbox()
    expect post.mail_at(15m) == [ask_ann, ask_bo]
    expect post.mail_at(20m) == [stopped]
    expect post.mail_by(2h) == []
    for name in ["Ann", "Bo"] { expect trip.card(name).help is :offered }

    trip.ready("Ann")
    expect trip.list_of("Ann") == ["Pat"]
    trip.miss("Ann", "Pat")
    expect trip.readiness_of("Bo") is :wanted
    expect post.mail_at(2h + 15m) == [ask_ann]
    expect post.mail_at(2h + 20m) == [stopped]
  })
}

test "the 20 minutes begin when a caller goes quiet, and that caller isn't mailed" {
  play(() => {
    trip = uncalled_trip()
    trip.volunteer("Ann")
    var post = postbox()
    post.wait_until(15m)
    expect trip.readiness_of("Ann") is :active
    for time in [19m, 21m] {
      post.wait_until(time)
      trip.ready("Ann")
    }

    expect post.mail_at(40m) == [stopped] and post.mail_by(2h) == []
  })
}

type Obstacle = paused | left | wrong_number | no_number | other_news

test "a wrong or missing number counts, but not someone who is paused, has left or is being rung" {
  play(() => {
    trip = uncalled_trip()
    obstacle = each(Obstacle.all)
    match obstacle {
      :paused => trip.set_paused("Pat", true)
      :left => trip.lee.send(Server.people.set_left(trip.id("Pat"), true))
      :wrong_number => trip.miss("Lee", "Pat", kind: :wrong_number)
      :no_number => {
        saved = Details { name: "Pat", phone: phone_of("Pat") }
        change = Edit.of(saved, Details { ..saved, phone: none })
        _ = trip.lee.send(Server.people.update(trip.id("Pat"), change))
      }
      :other_news => {
        wait(1m)
        trip.with_more_news().volunteer("Ann")
      }
    }

    var post = postbox()
    expect post.mail_by(21m) == if obstacle is :wrong_number | :no_number { [stopped] } else { [] }
  })
}

test "a report has the headline, the count, ten names and a link, and no number or reply" {
  play(() => {
    names = List.filled_by(13, i => Text("Walker {i + 10}"))
    trip = call_off_trip(["Ann"], names)
    trip.client("Ann").send(Server.board.acknowledge(trip.notice_id, false, "I'm unwell"))
    trip.set_paused("Walker 10", true)
    trip.reach("Lee", "Walker 11")
    var post = postbox()
    post.wait_until(21m)
    [letter] = post.take_all() else panic("Lee gets one letter")
    expect letter.body.trim().lines().map(line => Text(line))
      == [
        "Trip is off",
        "",
        "Nobody has had a call to make about this for 20 minutes or more.",
        "",
        "3 of 15 have heard. Still to reach:",
      ]
        + names[2..12].map(name => Text("- {name}"))
        + [
          "and 2 more",
          "",
          "See how things stand:",
          "https://app.example/notices/{trip.notice_id}",
        ]
    expect trip.card("Lee").news.heard_count == 3
  })
}

// ## Overdue

test "every leader is told if the author is no longer one, and a restart sends nothing more" {
  play(() => {
    _ = invited("Kim", :leader)
    (_, gone_id) = invited("Gone", :leader)
    admin = signed_in("admin")
    admin.send(Server.people.set_left(gone_id, true))
    trip = uncalled_trip(needed_in: 30m)
    var post = postbox()
    post.wait_until(10m)
    if each(true, false) {
      set_role(trip, "Lee", :member)
    } else {
      admin.send(Server.people.set_left(trip.id("Lee"), true))
    }

    expect post.mail_at(20m) == ["admin: Calls have stopped", "kim: Calls have stopped"]
    expect post.mail_at(30m) == ["admin: Overdue", "kim: Overdue"]
    post.wait_until(35m)
    outage(1s)
    expect post.mail_by(2h) == []
  })
}

test "a notice is overdue if anyone at all is unreached as the deadline passes, and not after it" {
  play(() => {
    trip = uncalled_trip(needed_in: 1m)
    var post = postbox()
    trip.set_paused("Pat", true)
    trip.reach("Lee", "Pat")
    undone_at = each(50s, 70s)
    post.wait_until(undone_at)
    trip.undo("Lee", "Pat")
    expect post.mail_by(80s) == if undone_at < 1m { [overdue] } else { [] }
    trip.reach("Lee", "Pat")
    trip.undo("Lee", "Pat")
    expect post.mail_by(1h) == []
  })
}

// ## Outages

test "mail that fell due while the server was down is sent as it starts" {
  play(() => {
    _ = unanswered_trip()
    var post = postbox()
    post.wait_until(5m)
    outage(20m)
    expect post.mail_now() == [ask_ann, ask_bo, stopped]
    outage(1m)
    expect post.mail_by(1h) == []
  })
}

type Meanwhile = nothing | restart | closed | replaced | demoted | calls_resume

test "mail that's held up is sent within a minute of the relay's return, unless it's out of date" {
  play(() => {
    trip = unanswered_trip()
    var post = postbox()
    post.wait_until(14m)
    set_peer("smtp", :down)
    post.wait_until(30m)
    meanwhile = each(Meanwhile.all)
    match meanwhile {
      :nothing => {}
      :restart => outage(1m)
      :closed => trip.lee.send(Server.notices.close(trip.notice_id, [trip.id("Pat")]))
      :replaced => {
        _ = trip.lee.send(Server.notices.post_update(trip.notice_id, posting("Back on")))
      }
      :demoted => set_role(trip, "Lee", :member)
      :calls_resume => {
        trip.ready("Ann")
        trip.miss("Ann", "Pat")
      }
    }

    post.wait_until(40m)
    set_peer("smtp", :ok)
    expect post.mail_by(41m).filter(it => not it.ends_with("Back on")) == match meanwhile {
      :nothing | :restart => [ask_ann, ask_bo, stopped]
      :closed | :replaced => []
      :demoted => [ask_ann, ask_bo]
      :calls_resume => [ask_bo]
    }

    if meanwhile is :closed { expect post.mail_by(3h) == [] }
  })
}
