import tasks
import test_tabs { css }
import server/scenarios { kill, start, wait }
import ./main { play }
import ./people { phone_of }
import ./scenes { Trip, call_off_trip }
import ./progress

with scenarios

test "a volunteer works through their list, and hands back the rest" {
  play(() => {
    trip = call_off_trip(["Ann", "Bo"], ["Pat", "Quin", "Rua", "Sam"])
    trip.volunteer("Ann")
    expect trip.list_of("Ann") == ["Pat", "Quin", "Rua"]
    trip.reach("Ann", "Quin")
    expect trip.list_of("Ann") == ["Pat", "Rua", "Sam"]

    trip.volunteer("Bo")
    trip.client("Ann").send(Server.phoning.hand_back())
    expect trip.list_of("Ann").is_empty() and trip.list_of("Bo") == ["Pat", "Rua", "Sam"]
    expect trip.card("Lee").news.heard_count == 4
  })
}

test "handing calls back covers every open notice" {
  play(() => {
    trip = call_off_trip(["Ann"], ["Pat"])
    hut = trip.with_more_news()
    for news in [trip, hut] { news.volunteer("Ann") }
    trip.client("Ann").send(Server.phoning.hand_back())
    for news in [trip, hut] {
      expect news.card("Ann").help is :handed_back and news.list_of("Ann").is_empty()
    }
  })
}

test "only a leader, or someone who was given the call, can record it" {
  play(() => {
    trip = call_off_trip(["Ann", "Bo"], ["Pat", "Quin"])
    expect trip.reach("Bo", "Pat") fails e
      and e.message == "Acknowledge the news yourself before you pass it on."
    trip.acknowledge("Bo")
    trip.volunteer("Ann")
    expect trip.reach("Bo", "Pat") fails e and e.message == "That person isn't on your list."
    trip.reach("Lee", "Pat")
    expect trip.list_of("Ann") == ["Quin"]
  })
}

test "those who are ticked are recorded with the call, and nobody is recorded twice" {
  play(() => {
    trip = call_off_trip(["Ann"], ["Pat", "Quin", "Rua", "Sam"])
    trip.volunteer("Ann")
    trip.reach("Lee", "Rua")
    expect trip.reach_with("Ann", "Pat", ["Quin", "Rua", "Quin", "Pat"]) == ["Pat", "Quin"]
    heard = trip.lee.send(Server.progress.of_notice(trip.notice_id)).heard[2..]
    expect heard.map(it => (copy it.name, trip.name_of(it.phoned_by else "")))
      == [("Rua", "Lee"), ("Pat", "Ann"), ("Quin", "Ann")]
    expect heard[1].at == heard[2].at and trip.list_of("Ann") == ["Sam"]
  })
}

test "a member who ticks someone whose call they were never given saves nothing" {
  play(() => {
    trip = call_off_trip(["Ann"], ["Pat", "Quin", "Rua", "Sam"])
    trip.set_number("Sam", phone_of("Pat"))
    trip.volunteer("Ann")
    before = trip.lee.send(Server.progress.of_notice(trip.notice_id))
    ticked_ids = ["Quin", "Sam"].map(name => trip.id(name))
    request = Server.phoning.reached(trip.notice_id, trip.id("Pat"), "Thanks", ticked_ids)
    expect trip.client("Ann").send(request) fails e
      and e.message == "That person isn't on your list."
    expect trip.lee.send(Server.progress.of_notice(trip.notice_id)) == before
  })
}

test "a call that's finished after it was handed on still counts" {
  play(() => {
    trip = call_off_trip(["Ann", "Bo"], ["Pat"])
    for name in ["Ann", "Bo"] { trip.volunteer(name) }
    trip.client("Ann").send(Server.phoning.hand_back())
    expect trip.list_of("Bo") == ["Pat"]
    trip.reach("Ann", "Pat")
    expect trip.list_of("Bo").is_empty()
  })
}

test "acknowledging again from an old screen doesn't withdraw an offer" {
  play(() => {
    trip = call_off_trip(["Ann"], ["Pat"])
    trip.volunteer("Ann")
    trip.acknowledge("Ann")
    expect trip.list_of("Ann") == ["Pat"]
  })
}

test "someone who leaves the club loses their calls, and isn't phoned" {
  play(() => {
    trip = call_off_trip(["Ann", "Bo"], ["Pat", "Quin"])
    for name in ["Ann", "Bo"] { trip.volunteer(name) }
    for name in ["Ann", "Pat"] { trip.set_left(name, true) }
    expect trip.list_of("Bo") == ["Quin"]
  })
}

test "someone who didn't pick up goes to a different caller, even a busier one" {
  play(() => {
    trip = call_off_trip(["Ann", "Bo"], ["Pat", "Quin", "Rua", "Sam"])
    for name in ["Ann", "Bo"] { trip.volunteer(name) }
    trip.reach("Ann", "Pat")
    expect trip.list_of("Ann") == ["Quin", "Rua"] and trip.list_of("Bo") == ["Sam"]
    trip.miss("Bo", "Sam")
    expect trip.list_of("Ann") == ["Quin", "Rua", "Sam"] and trip.list_of("Bo").is_empty()
  })
}

test "with no other caller, the same one tries again after 15 minutes, even across a restart" {
  play(() => {
    trip = call_off_trip(["Ann"], ["Pat"])
    trip.volunteer("Ann")
    trip.miss("Ann", "Pat")
    wait(14m)
    kill()
    start([])
    trip.ready("Ann")
    expect trip.list_of("Ann").is_empty()
    wait(61s)
    expect trip.list_of("Ann") == ["Pat"]
  })
}

test "two callers don't pass a dead phone straight back and forth" {
  play(() => {
    trip = call_off_trip(["Ann", "Bo"], ["Pat"])
    for name in ["Ann", "Bo"] { trip.volunteer(name) }
    trip.miss("Ann", "Pat")
    wait(5m)
    trip.miss("Bo", "Pat")
    expect trip.list_of("Ann").is_empty() and trip.list_of("Bo").is_empty()
    wait(9m)
    for name in ["Ann", "Bo"] { trip.ready(name) }
    wait(2m)
    expect trip.list_of("Ann") == ["Pat"]
  })
}

test "a miss from an old screen can't put back someone who has heard" {
  play(() => {
    trip = call_off_trip(["Ann", "Bo"], [])
    trip.volunteer("Ann")
    trip.acknowledge("Bo")
    expect trip.miss("Ann", "Bo") fails e
      and e.message == "Bo has heard now, so there's no need to try again."
  })
}

test "after the 15 minutes, a different caller is still preferred to the one who missed" {
  play(() => {
    trip = call_off_trip(["Ann", "Bo"], ["Pat", "Quin", "Rua", "Sam"])
    for name in ["Ann", "Bo"] { trip.volunteer(name) }
    trip.set_paused("Sam", true)
    trip.miss("Bo", "Sam", kind: each(:no_answer, :left_message, :wrong_number))
    wait(16m)
    trip.ready("Bo")
    trip.reach("Ann", "Pat")
    trip.set_paused("Sam", false)
    expect trip.list_of("Ann") == ["Quin", "Rua", "Sam"] and trip.list_of("Bo").is_empty()
  })
}

test "a different caller is preferred even if the person has been in touch about something else" {
  play(() => {
    trip = call_off_trip(["Ann", "Bo", "Cy"], ["Pat"])
    hut = trip.with_more_news()
    for name in ["Ann", "Bo"] { trip.volunteer(name) }
    trip.set_paused("Cy", true)
    for name in ["Pat", "Cy"] { trip.miss("Ann", name) }
    match each(1..=3) {
      1 => hut.acknowledge("Cy")
      2 => hut.reach("Lee", "Cy")
      else => trip.set_number("Cy", "03 555 0199")
    }

    trip.set_paused("Cy", false)
    expect trip.list_of("Ann").is_empty() and trip.list_of("Bo") == ["Pat", "Cy"]
  })
}

const too_many = "You've tried Pat many times. Please wait before you try again."

// Ann has recorded 10 missed calls to Pat, all at once.
fn tried_trip() -> Trip {
  trip = call_off_trip(["Ann"], ["Pat"])
  trip.volunteer("Ann")
  for _ in 0..10 { trip.miss("Ann", "Pat") }
  trip
}

test "after 10 missed calls to one person, a member can record one every 15 minutes" {
  play(() => {
    trip = tried_trip()
    expect trip.miss("Ann", "Pat", kind: each(MissKind.all)) fails e and e.message == too_many
    wait(14m + 55s)
    trip.ready("Ann")
    expect trip.miss("Ann", "Pat") fails e and e.message == too_many
    wait(10s)
    expect trip.list_of("Ann") == ["Pat"]
    trip.miss("Ann", "Pat")
    expect trip.miss("Ann", "Pat") fails e and e.message == too_many
  })
}

test "a caller who has to wait is told so, and can still record reaching the person"
    with test_tabs {
  play(() => {
    trip = tried_trip()
    trip.set_number("Pat", "03 555 0199")
    tab = trip.open_board("Ann")
    tab.click("No answer from Pat")
    expect tab.has_text(css("body"), too_many)
    tab.click("Reached Pat")
    tab.click("They've heard")
    expect trip.status_of("Pat") is none
  })
}

test "each member has their own 10 missed calls to each person, and a leader has no limit" {
  play(() => {
    trip = call_off_trip(["Ann", "Bo"], ["Pat", "Quin"])
    for name in ["Ann", "Bo"] { trip.volunteer(name) }
    for name in ["Pat", "Quin"] { trip.miss("Ann", name) }
    pairs = [("Ann", "Pat"), ("Ann", "Quin"), ("Bo", "Pat"), ("Lee", "Pat")]
    _ = tasks.map(List.filled_by(48, i => pairs[i % 4]), ((caller, name)) => {
      trip.miss(caller, name) catch e { expect e.message == too_many.replace("Pat", name) }
    })

    unreached = trip.lee.send(Server.progress.of_notice(trip.notice_id)).unreached
    counts =
      unreached.map(it => ["Ann", "Bo", "Lee"].map(by => it.tries.count(t => t.caller == by)))
    expect counts == [[10, 10, 12], [10, 0, 0]]
  })
}
