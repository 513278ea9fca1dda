import tasks
import test_tabs { css }
import server/scenarios
import ./account { signed_in }
import ./board
import ./main { play }
import ./people
import ./phoning
import ./progress
import ./scenes { Trip, call_off_trip, list_on }

with scenarios

const refusal = "That's the limit of 10 replies. Please ring a leader."

fn send_own(trip: Trip, name: Str) {
  trip.client(name).send(Server.board.acknowledge(trip.notice_id, false, "Thanks"))
}

fn take_down(trip: Trip, caller: Str, name: Str) {
  _ = trip.client(caller).send(Server.phoning.reached(trip.notice_id, trip.id(name), "Thanks", []))
}

fn saved_count(trip: Trip, name: Str) -> Int {
  trip.lee.send(Server.progress.of_notice(trip.notice_id)).replies.count(it => it.name == name)
}

test "an eleventh reply is refused along with its offer, and doesn't stop replies for others" {
  play(() => {
    trip = call_off_trip(["Bo"], ["Pat"])
    for _ in 0..10 { send_own(trip, "Bo") }
    offering = Server.board.acknowledge(trip.notice_id, true, "And I can help")
    expect trip.client("Bo").send(offering) fails e and e.message == refusal
    expect saved_count(trip, "Bo") == 10 and trip.card("Bo").help is :not_offered

    trip.volunteer("Bo")
    expect trip.list_of("Bo") == ["Pat"]
    take_down(trip, "Bo", "Pat")
    expect saved_count(trip, "Pat") == 1
  })
}

test "replies from undone calls count, and a leader has no limit" with test_tabs {
  play(() => {
    trip = call_off_trip(["Ann"], ["Pat"])
    trip.volunteer("Ann")
    for _ in 0..10 {
      take_down(trip, "Ann", "Pat")
      trip.undo("Ann", "Pat")
    }

    tab = trip.open_board("Ann")
    tab.click("Reached Pat")
    tab.type("Any reply for the leaders?", "One more thing")
    tab.click("They've heard")
    expect tab.has_text(css("dialog[open]"), refusal)
    expect tab.value("Any reply for the leaders?") == "One more thing"
    expect trip.status_of("Pat") == :with_caller("Ann")

    tab.type("Any reply for the leaders?", "")
    tab.click("They've heard")
    expect trip.status_of("Pat") is none and list_on(tab).is_empty()
    for _ in 0..11 { take_down(trip, "Lee", "Pat") }
    expect saved_count(trip, "Pat") == 21
  })
}

test "a member's own eleventh reply stays in the form" with test_tabs {
  play(() => {
    trip = call_off_trip(["Bo"], [])
    for _ in 0..10 { send_own(trip, "Bo") }
    tab = trip.open_board("Bo")
    tab.click("Send a reply")
    tab.type("Your reply", "One more thing")
    tab.click("Send")
    expect tab.has_text(css("dialog[open]"), refusal)
    expect tab.value("Your reply") == "One more thing"
  })
}

test "each writer has their own 10 on each notice, even if they all send at once" {
  play(() => {
    trip = call_off_trip(["Ann", "Bo"], [])
    trip.volunteer("Ann")
    hut = trip.with_more_news()
    _ = tasks.map(List.filled_by(45, i => i % 3), which => {
      match which {
        0 => take_down(trip, "Ann", "Bo")
        1 => send_own(trip, "Bo")
        else => send_own(hut, "Bo")
      } catch e {
        expect e.message == refusal
      }
    })

    expect trip.card("Bo").replies.count(it => it.taken_by is none) == 10
    expect saved_count(trip, "Bo") == 20 and saved_count(hut, "Bo") == 10
  })
}

test "replies that are over the limit already stay, and count" {
  play(() => {
    trip = call_off_trip([], ["Pat"])
    for _ in 0..12 { send_own(trip, "Lee") }
    signed_in("admin").send(Server.people.set_role(trip.id("Lee"), :member))
    lee = signed_in("lee")
    replying = Server.board.acknowledge(trip.notice_id, false, "Thanks")
    expect lee.send(replying) fails e and e.message == refusal
    lee.send(Server.board.acknowledge(trip.notice_id, true))
    expect lee.send(Server.board.cards()).map(card => card.replies.size) == [12]
  })
}
