import test_tabs { BrowserTab, css, role }
import server/scenarios { TestClient, becomes_true, wait }
import ./account { joined, signed_in }
import ./board
import ./corrections
import ./main { play }
import ./people { invited, phone_only }
import ./progress
import ./scenes { call_off_trip, column, posting, set_left_by, trip_with_ann_calling }

with scenarios

fn write_notice(leader: TestClient) -> BrowserTab {
  tab = leader.open_tab("/")
  tab.click("Post news")
  tab.type("Headline", "Trip is off")
  tab.type("Message", "The river is up.")
  tab
}

test "a notice goes to the whole club, and counts who has acknowledged it" with test_tabs {
  play(() => {
    (admin, ann) = (signed_in("admin"), joined("Ann"))
    _ = phone_only(admin, "Bo")
    set_left_by(admin, phone_only(admin, "Gone"), true)
    tab = ann.open_tab("/")
    expect tab.is_visible("No news is good news") and not tab.is_visible("Post news")

    write_notice(admin).click("Post it")
    expect becomes_true(5s, () => tab.texts(css("article h2")) == ["Trip is off"])
    expect tab.texts(css(".message")) == ["The river is up."]
    expect tab.texts(css(".tally")) == ["1 of 3 have heard"]
    tab.click("Got it, but I can't call")
    expect tab.texts(css(".tally")) == ["2 of 3 have heard"]
    expect tab.count(css(".markers span")) == 3 and tab.count(css(".markers .heard")) == 2
  })
}

test "a notice for one trip is hidden from the rest of the club" with test_tabs {
  play(() => {
    (ann, bo) = (joined("Ann"), joined("Bo"))
    tab = write_notice(signed_in("admin"))
    tab.type("Who needs to hear?", "Just the people on the trip")
    tab.click("Post it")
    expect tab.is_visible("There's nobody but you to tell. Add some people first.")
    tab.type("People on the trip", "an")
    tab.click(role(:option, "Ann"))
    tab.click("Post it")

    [card] = ann.send(Server.board.cards()) else panic("Ann has one notice")
    expect card.news.recipient_count == 2
    expect bo.send(Server.board.cards()).is_empty()
    expect bo.send(Server.board.acknowledge(card.news.id, false)) fails e and e.kind is :not_found
  })
}

test "what you haven't acknowledged comes first, and then the newest" with test_tabs {
  play(() => {
    (admin, ann) = (signed_in("admin"), joined("Ann"))
    ids = ["First", "Second", "Third"].map(
      it => admin.send(Server.notices.post(:everyone, posting(it)))
    )
    ann.send(Server.board.acknowledge(ids[2], false))
    expect ann.open_tab("/").texts(css("article h2")) == ["Second", "First", "Third"]
  })
}

test "a deadline can't be in the past, outlasts an update, and shows once it's overdue"
    with test_tabs {
  play(() => {
    _ = joined("Ann")
    tab = write_notice(signed_in("admin"))
    tab.type("Everyone needs to know by (optional)", "2027-03-01T08:00")
    tab.click("Post it")
    expect tab.is_visible("That time has already passed.")
    tab.type("Everyone needs to know by (optional)", "2027-03-01T09:10")
    tab.click("Post it")
    expect tab.has_text(css(".deadline"), "Needed by 9:10")
    tab.click("See who has heard")
    tab.click("Post an update")
    tab.click("Post it")
    wait(11m)
    expect tab.has_text(css(".deadline"), "Overdue since 9:10")
  })
}

test "only a leader can post, and only to people who are in the club" {
  play(() => {
    (admin, (ann, ann_id)) = (signed_in("admin"), invited("Ann"))
    expect ann.send(Server.notices.post(:everyone, posting("Party"))) fails e
      and e.kind is :forbidden
    expect admin.send(Server.notices.post(:chosen(["nobody"]), posting("Off"))) fails e
      and e.message == "Someone you chose isn't on the roll."
    set_left_by(admin, ann_id, true)
    expect admin.send(Server.notices.post(:chosen([ann_id]), posting("Off"))) fails e
      and e.message == "Ann has left the club."
  })
}

test "closing a notice stops its calls, and keeps the record of who never heard" with test_tabs {
  play(() => {
    trip = call_off_trip(["Ann", "Bo"], ["Pat"])
    trip.volunteer("Ann")
    tab = trip.open_progress()
    tab.click("Close this notice")
    expect tab.is_visible("2 people haven't heard, and nobody will be asked to phone them.")
    tab.click("Close it")
    expect tab.is_visible("Never reached") and column(tab, 1) == ["Bo", "Pat"]
    expect not tab.is_visible("Actions for Pat") and not tab.is_visible("Add people")

    closed = "A leader has closed that notice."
    expect trip.reach("Ann", "Pat") fails e and e.message == closed
    expect trip.volunteer("Bo") fails e and e.message == closed
    expect trip.lee.send(Server.notices.add_people(trip.notice_id, [trip.id("Bo")])) fails e
      and e.message == closed

    anns = trip.open_board("Ann")
    expect anns.is_visible("No news is good news")
    anns.click("Past")
    expect anns.texts(css("article h2")) == ["Trip is off"]
    expect anns.texts(css(".tally")) == ["2 of 4 have heard"]
    expect joined("Cy").send(Server.board.past(none)).notices.is_empty()
  })
}

test "an update has to be heard afresh, and the old news can't be passed on" with test_tabs {
  play(() => {
    trip = call_off_trip(["Ann"], ["Pat", "Quin"])
    _ = joined("Outsider")
    trip.volunteer("Ann")
    trip.reach("Ann", "Pat")
    tab = trip.open_progress()
    tab.click("Post an update")
    expect tab.value("Message") == "The river is up."
    tab.type("Headline", "Trip is back on")
    tab.click("Post it")
    expect tab.texts(css("article h2")) == ["Trip is back on"]
    expect tab.texts(css(".tally")) == ["1 of 4 have heard"]
    expect tab.texts(css(".calls h4")) == ["Ann", "Pat", "Quin"]

    changed = "That news has changed. Please read the update on the board."
    expect trip.reach("Ann", "Quin") fails e and e.message == changed
    expect trip.lee.send(Server.notices.post_update(trip.notice_id, posting("Again"))) fails e
      and e.message == changed
  })
}

test "an update is marked as one, and the notice that it replaces keeps its record" with test_tabs {
  play(() => {
    trip = trip_with_ann_calling()
    trip.reach("Ann", "Pat")
    _ = trip.lee.send(Server.notices.post_update(trip.notice_id, posting("Trip is back on")))
    anns = trip.open_board("Ann")
    expect anns.texts(css("article .badge")) == ["Update: this replaces earlier news"]
    expect anns.texts(css(".tally")) == ["1 of 4 have heard"]

    anns.click("Past")
    expect anns.texts(css("article h2")) == ["Trip is off"]
    expect anns.has_text(css("article .badge"), "Replaced by an update")
    expect anns.texts(css(".tally")) == ["3 of 4 have heard"]

    lees = trip.open_progress()
    expect lees.is_visible("Never reached")
    expect column(lees, 1) == ["Quin"] and column(lees, 3) == ["Not reached"]
  })
}

test "someone who is added later is phoned, and stops a closing that overlooked them"
    with test_tabs {
  play(() => {
    trip = call_off_trip(["Ann"], [])
    _ = phone_only(trip.lee, "Pat")
    trip.volunteer("Ann")
    tab = trip.open_progress()
    tab.click("Add people")
    tab.type("People to add", "pa")
    tab.click(role(:option, "Pat"))
    tab.click("Add them")
    expect trip.list_of("Ann") == ["Pat"]

    trip.lee.send(Server.notices.add_people(trip.notice_id, [trip.id("Ann")]))
    expect trip.card("Ann").has_acknowledged
    expect trip.lee.send(Server.notices.close(trip.notice_id, [])) fails e
      and e.message.contains("changed")
  })
}

test "a leader who was told that everyone had heard can't close over a call that's just been undone"
    with test_tabs {
  play(() => {
    trip = call_off_trip(["Ann"], ["Pat"])
    trip.volunteer("Ann")
    trip.reach("Ann", "Pat")
    tab = trip.open_progress()
    tab.click("Close this notice")
    expect tab.is_visible("It will move to the past notices.")
    trip.client("Ann").send(Server.corrections.not_reached(trip.notice_id, trip.id("Pat")))
    wait(each(0s, 5s))
    tab.click("Close it")
    expect trip.client("Ann").send(Server.board.past(none)).notices.is_empty()
    expect trip.list_of("Ann") == ["Pat"]

    tab.click("Close this notice")
    expect tab.is_visible("1 person hasn't heard, and nobody will be asked to phone them.")
    tab.click("Close it")
    expect tab.is_visible("Never reached")
  })
}

test "a closing isn't stopped because someone else has heard" with test_tabs {
  play(() => {
    trip = call_off_trip(["Ann"], ["Pat"])
    tab = trip.open_progress()
    tab.click("Close this notice")
    trip.acknowledge("Ann")
    wait(5s)
    tab.click("Close it")
    expect tab.is_visible("Never reached") and column(tab, 1) == ["Pat"]
  })
}

test "the second page of past notices starts where the first one ends" {
  play(() => {
    (admin, ann) = (signed_in("admin"), joined("Ann"))
    var id = admin.send(Server.notices.post(:everyone, posting("1")))
    for number in 2..=23 {
      id = admin.send(Server.notices.post_update(id, posting("{number}")))
    }

    first = ann.send(Server.board.past(none))
    expect first.notices.size == 20 and first.notices[0].headline == "22"
    second = ann.send(Server.board.past(first.next))
    expect second.notices.map(it => it.headline) == ["2", "1"] and second.next is none
  })
}

test "someone who has left stays unreached on a notice, but isn't sent its update" {
  play(() => {
    trip = call_off_trip(["Ann"], ["Pat"])
    trip.set_left("Pat", true)
    unreached = trip.lee.send(Server.progress.of_notice(trip.notice_id)).unreached
    expect unreached.map(it => it.status) == [:waiting, :left]
    id = trip.lee.send(Server.notices.post_update(trip.notice_id, posting("Back on")))
    expect trip.lee.send(Server.progress.of_notice(id)).unreached.map(it => it.name) == ["Ann"]
  })
}
