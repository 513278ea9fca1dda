import tasks
import test_tabs { css }
import server/scenarios { becomes_true, kill, start, wait }
import ./main { play }
import ./notices { Posting }
import ./scenes { Trip, call_off_trip, list_on, posting, unanswered_trip }
import ./phoning

with scenarios

test "a call waits for a volunteer who is there, and the others keep their offers" {
  play(() => {
    trip = unanswered_trip()
    wait(2h)
    expect trip.status_of("Pat") == :waiting
    expect trip.card(each("Ann", "Bo")).help is :offered
    trip.ready("Bo")
    expect trip.list_of("Bo") == ["Pat"]
  })
}

type Deed = offers | presses_ready | reaches | misses | replies | undoes | is_refused

test "only offering, recording a call and the button are check-ins" {
  play(() => {
    trip = call_off_trip(["Ann"], ["Pat", "Quin", "Rua"])
    trip.volunteer("Ann")
    trip.reach("Ann", "Rua")
    for name in ["Pat", "Quin", "Rua"] { trip.set_paused(name, true) }
    wait(11m)
    deed = each(Deed.all)
    match deed {
      :offers => trip.volunteer("Ann")
      :presses_ready => trip.ready("Ann")
      :reaches => trip.reach("Ann", "Quin")
      :misses => trip.miss("Ann", "Quin")
      :replies => trip.acknowledge("Ann")
      :undoes => trip.undo("Ann", "Rua")
      :is_refused => {
        expect trip.miss("Ann", "Rua") fails e and e.kind is :invalid
      }
    }

    wait(9m + 55s)
    trip.set_paused("Pat", false)
    expect (trip.list_of("Ann") == ["Pat"])
      == (deed is :offers | :presses_ready | :reaches | :misses)
  })
}

test "a leader who offers as they post checks in, for their other notices too" {
  play(() => {
    trip = call_off_trip([], ["Pat", "Quin"])
    trip.set_paused("Pat", true)
    trip.set_paused("Quin", true)
    trip.volunteer("Lee")
    wait(11m)
    trip.set_paused("Pat", false)
    can_call = each(false, true)
    news = Posting { ..posting("Hut is full"), can_call }
    _ = trip.lee.send(Server.notices.post(:chosen([trip.id("Quin")]), news))
    expect trip.list_of("Lee") == if can_call { ["Pat"] } else { [] }
  })
}

test "the button neither restarts a caller's 20 minutes nor renews an offer" {
  play(() => {
    trip = call_off_trip(["Ann"], ["Pat"])
    trip.volunteer("Ann")
    wait(19m)
    trip.ready("Ann")
    wait(61s)
    expect trip.card("Ann").help is :went_quiet
    wait(1m)
    trip.ready("Ann")
    expect trip.card("Ann").help is :went_quiet and trip.status_of("Pat") == :waiting
  })
}

test "a check-in runs out during an outage" {
  play(() => {
    trip = unanswered_trip()
    wait(6m)
    trip.ready("Ann")
    kill()
    length = each(9m + 30s, 10m + 30s)
    wait(length)
    start([])
    wait(5s)
    expect trip.status_of("Pat") == if length < 10m { :with_caller("Ann") } else { :waiting }
  })
}

test "of two volunteers who press the button at once, one gets the call" {
  play(() => {
    trip = unanswered_trip()
    wait(16m)
    _ = tasks.map(["Ann", "Bo"], name => trip.ready(name))
    expect trip.list_of("Ann") + trip.list_of("Bo") == ["Pat"]
  })
}

const waiting_call = "Someone is waiting for a call."

test "an open board says when you're standing by and when you're wanted, and has the button"
    with test_tabs {
  play(() => {
    trip = unanswered_trip()
    (anns, bos) = (trip.open_board("Ann"), trip.open_board("Bo"))
    wait(9m + 50s)
    expect not anns.is_visible("I'm ready") and anns.has_text(css("article"), "Keep this page open")
    wait(15s)
    expect anns.has_text(css(".standing-by"), "You're standing by.")
      and anns.is_visible("I'm ready")
    expect not anns.is_visible(waiting_call) and not anns.screen().contains("Keep this page open")
    wait(5m)
    expect anns.is_visible(waiting_call) and bos.is_visible(waiting_call)
    expect list_on(anns).is_empty()

    wait(2m)
    bos.click("I'm ready")
    expect list_on(bos) == ["Pat"] and bos.has_text(css(".record-by"), "9:37")
    expect bos.count(css(".standing-by")) == 0
    expect becomes_true(5s, () => not anns.is_visible(waiting_call))
    expect anns.is_visible("I'm ready")
  })
}

test "the leader sees who is standing by or wanted, and is warned when that's everyone"
    with test_tabs {
  play(() => {
    (trip, warning) = (unanswered_trip(), "Nobody is making calls.")
    tab = trip.open_progress()
    wait(2m)
    trip.miss("Bo", "Pat")
    wait(8m + 5s)
    expect tab.texts(css(".callers small")) == ["Standing by", "Has no calls about this"]
    expect not tab.screen().contains(warning)
    wait(5m)
    expect tab.texts(css(".callers small")) == ["Standing by, and wanted for a call", "Standing by"]
    expect tab.screen().contains(warning)

    trip.set_paused("Pat", true)
    expect becomes_true(5s, () => not tab.screen().contains(warning))
    expect tab.texts(css(".callers small")) == ["Standing by", "Standing by"]
  })
}

test "nobody is standing by who has a call about other news, or whose offer has ended" {
  play(() => {
    trip = call_off_trip(["Ann", "Bo", "Cy"], ["Pat"])
    hut = trip.with_more_news()
    for name in ["Ann", "Bo", "Cy"] { trip.acknowledge(name) }
    for name in ["Ann", "Bo", "Cy"] { trip.volunteer(name) }
    trip.client("Cy").send(Server.phoning.hand_back())
    wait(15m)
    expect ["Ann", "Bo", "Cy", "Lee"].map(name => hut.readiness_of(name))
      == [:active, :standing_by, :active, :active]
    trip.lee.send(Server.notices.close(trip.notice_id, [trip.id("Pat")]))
    expect hut.readiness_of(each("Ann", "Bo")) is :active
  })
}
