import test_tabs { css }
import server/scenarios { becomes_true, kill, set_disk_fault, start, wait }
import ./main { play }
import ./scenes { call_off_trip, column, list_on, outage, trip_with_ann_calling }
import ./phoning

with scenarios

test "a caller who records nothing for 20 minutes has their calls handed on" with test_tabs {
  play(() => {
    trip = call_off_trip(["Ann", "Bo"], ["Pat", "Quin"])
    for name in ["Ann", "Bo"] { trip.volunteer(name) }
    expect trip.open_board("Ann").has_text(css(".record-by"), "9:20")
    wait(19m)
    expect trip.list_of("Ann") == ["Pat", "Quin"]
    trip.ready("Bo")
    wait(61s)
    expect trip.list_of("Bo") == ["Pat", "Quin"]

    tab = trip.open_board("Ann")
    expect list_on(tab).is_empty()
    expect tab.has_text(css("article"), "We didn't hear from you for a while")
    tab.click("I can make calls")
    trip.miss("Bo", "Pat")
    expect trip.list_of("Ann") == ["Pat"]
  })
}

test "the leader sees that the only caller has gone quiet, and is warned" with test_tabs {
  play(() => {
    trip = trip_with_ann_calling()
    wait(20m + 5s)
    tab = trip.open_progress()
    expect tab.texts(css(".callers small")) == ["Went quiet, so their calls were handed on"]
    expect column(tab, 1) == ["Pat", "Quin"]
    expect column(tab, 3) == ["Waiting for a caller", "Waiting for a caller"]
    expect tab.has_text(css(".alert"), "Nobody is making calls.")
  })
}

test "a quiet caller loses their calls about every open notice" {
  play(() => {
    trip = call_off_trip(["Ann", "Bo"], ["Pat", "Quin"])
    hut = trip.with_more_news()
    trip.reach("Lee", "Quin")
    for news in [trip, hut] { news.acknowledge("Bo") }
    for news in [trip, hut] { news.volunteer("Ann") }
    expect trip.list_of("Ann") == ["Pat"] and hut.list_of("Ann") == ["Quin"]
    hut.volunteer("Bo")
    wait(19m)
    trip.ready("Bo")
    wait(61s)
    for news in [trip, hut] {
      expect news.card("Ann").help is :went_quiet and news.list_of("Ann").is_empty()
    }

    expect hut.list_of("Bo") == ["Pat", "Quin"]
  })
}

test "each call that's recorded starts the 20 minutes again" {
  play(() => {
    trip = call_off_trip(["Ann"], ["Pat", "Quin", "Rua"])
    trip.volunteer("Ann")
    wait(19m)
    trip.reach("Ann", "Pat")
    wait(19m)
    trip.miss("Ann", "Quin")
    wait(14m)
    expect trip.list_of("Ann") == ["Rua"]
    wait(7m)
    expect trip.card("Ann").help is :went_quiet
  })
}

test "a volunteer who has nobody to call isn't counted as quiet" {
  play(() => {
    trip = call_off_trip(["Ann", "Bo"], [])
    trip.volunteer("Ann")
    trip.acknowledge("Bo")
    wait(1h)
    expect trip.card("Ann").help is :offered
  })
}

test "a caller has a fresh 20 minutes after an outage, and stays quiet once they've run out" {
  play(() => {
    trip = call_off_trip(["Ann"], ["Pat"])
    trip.volunteer("Ann")
    wait(5m)
    outage(each(25m, 1s))
    wait(2s)
    expect trip.list_of("Ann") == ["Pat"]
    wait(19m + 53s)
    expect trip.list_of("Ann") == ["Pat"] and trip.card("Ann").help is :offered
    wait(10s)
    expect trip.card("Ann").help is :went_quiet and trip.status_of("Pat") == :waiting
    outage(1m)
    expect trip.card("Ann").help is :went_quiet and trip.status_of("Pat") == :waiting
  })
}

test "a page that was open through an outage shows the new time" with test_tabs {
  play(() => {
    tab = call_off_trip(["Ann"], ["Pat"]).open_board("Ann")
    tab.click("Got it, and I can make calls")
    expect tab.has_text(css(".record-by"), "9:20")
    outage(25m)
    expect becomes_true(1m, () => tab.has_text(css("article"), "9:45"))
    expect list_on(tab) == ["Pat"]
  })
}

test "the 15 minutes go by the clock, even while the server is down" {
  play(() => {
    trip = call_off_trip(["Ann"], ["Pat"])
    trip.volunteer("Ann")
    trip.miss("Ann", "Pat")
    outage(16m)
    trip.ready("Ann")
    expect becomes_true(1s, () => trip.list_of("Ann") == ["Pat"])
  })
}

test "a start keeps each caller's own calls, and brings back nobody who had handed theirs back" {
  play(() => {
    trip = call_off_trip(["Ann", "Bo", "Cy"], ["Pat", "Quin", "Rua", "Sam"])
    for name in ["Ann", "Bo", "Cy"] { trip.volunteer(name) }
    trip.client("Cy").send(Server.phoning.hand_back())
    outage(1h)
    wait(5s)
    expect trip.list_of("Ann") == ["Pat", "Quin", "Rua"] and trip.list_of("Bo") == ["Sam"]
    expect trip.card("Cy").help is :handed_back
  })
}

test "on a full disk the server still starts, and the 20 minutes wait until it can save" {
  play(() => {
    trip = call_off_trip(["Ann"], ["Pat"])
    trip.volunteer("Ann")
    set_disk_fault(:full)
    outage(25m)
    wait(1m)
    expect trip.list_of("Ann") == ["Pat"]
    set_disk_fault(:ok)
    wait(19m + 55s)
    expect trip.list_of("Ann") == ["Pat"]
    wait(70s)  // The server tries again at least once a minute.
    expect trip.card("Ann").help is :went_quiet
  })
}
