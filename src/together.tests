// What happens between people: acting at once, slow or lost requests, and a restart.
import tasks
import test_tabs { css }
import server/scenarios { becomes_true, power_loss, start, wait }
import ./account { signed_in }
import ./board
import ./main { play }
import ./notices
import ./phoning
import ./progress
import ./scenes { call_off_trip, list_on, posting }

with scenarios

test "volunteers who offer at the same moment are given different people" {
  play(() => {
    callers: List<Text> = ["Ann", "Bo", "Cy"]
    others: List<Text> = ["Pat", "Quin", "Rua", "Sam", "Tui", "Uma", "Val"]
    trip = call_off_trip(callers, others)
    _ = tasks.map(callers, name => trip.volunteer(name))
    lists = callers.map(name => trip.list_of(name))
    expect lists.flat_map(list => list).sorted() == others
    expect lists.map(list => list.size).sorted() == [1, 3, 3]
  })
}

test "a person who is reached twice as they acknowledge is counted once, with every reply" {
  play(() => {
    trip = call_off_trip(["Ann", "Bo"], ["Pat"])
    trip.volunteer("Ann")
    _ = tasks.map(["Ann", "Lee", "Bo"], name => {
      if name == "Bo" {
        trip.client(name).send(Server.board.acknowledge(trip.notice_id, false, "Seen it"))
      } else {
        _ = trip.client(name)
          .send(Server.phoning.reached(trip.notice_id, trip.id("Bo"), "Thanks", []))
      }
    })

    seen = trip.lee.send(Server.progress.of_notice(trip.notice_id))
    expect seen.news.heard_count == 3 and seen.replies.size == 3
    expect trip.list_of("Ann") == ["Pat"]
  })
}

test "two callers who record one household at once are each told just whom they recorded" {
  play(() => {
    trip = call_off_trip(["Ann"], ["Pat", "Quin", "Rua"])
    trip.volunteer("Ann")
    told = tasks.map([("Ann", "Pat"), ("Lee", "Rua")], ((caller, name)) => {
      trip.reach_with(caller, name, ["Quin"])
    })

    expect told == [["Pat", "Quin"], ["Rua"]] or told == [["Pat"], ["Rua", "Quin"]]
    heard = trip.lee.send(Server.progress.of_notice(trip.notice_id)).heard
    expect heard.filter(it => it.phoned_by == trip.id("Ann")).map(it => it.name) == told[0]
  })
}

test "of two leaders who post an update at once, one is told to read the other's" {
  play(() => {
    trip = call_off_trip(["Ann"], [])
    outcomes = tasks.map([copy trip.lee, signed_in("admin")], leader => {
      _ = leader.send(Server.notices.post_update(trip.notice_id, posting("Back on"))) catch e {
        return copy e.message
      }

      "posted"
    })

    expect outcomes.sorted()
      == ["That news has changed. Please read the update on the board.", "posted"]
    expect trip.client("Ann").send(Server.board.cards()).size == 1
  })
}

test "a missed call is recorded once, whatever the network does" with test_tabs {
  play(() => {
    trip = call_off_trip(["Ann", "Bo"], ["Pat"])
    for name in ["Ann", "Bo"] { trip.volunteer(name) }
    tab = trip.open_board("Ann")
    tab.set_network(each(:lost_request(1), :lost_reply(1), :repeat(5s)))
    tab.click("No answer from Pat")
    wait(45s)
    expect list_on(tab).is_empty()
    expect trip.card("Bo").to_call.map(it => it.tries.size) == [1]
  })
}

test "someone whose answer is overtaken by the closing is told so" with test_tabs {
  play(() => {
    trip = call_off_trip(["Ann"], [])
    tab = trip.open_board("Ann")
    tab.set_network(:late_request(2s))
    tab.click("Got it, and I can make calls")
    trip.lee.send(Server.notices.close(trip.notice_id, [trip.id("Ann")]))
    expect becomes_true(10s, () => tab.has_text(css("body"), "A leader has closed that notice."))
  })
}

test "the lists and the record are the same after a power cut" {
  play(() => {
    trip = call_off_trip(["Ann", "Bo"], ["Pat", "Quin", "Rua", "Sam"])
    for name in ["Ann", "Bo"] { trip.volunteer(name) }
    trip.miss("Ann", "Pat")
    trip.reach("Ann", "Quin")
    before = trip.lee.send(Server.progress.of_notice(trip.notice_id))
    power_loss()
    start([])
    expect trip.lee.send(Server.progress.of_notice(trip.notice_id)) == before
  })
}
