import test_tabs { BrowserTab, css }
import server/scenarios { becomes_true, wait }
import ./main { play }
import ./notices
import ./people { phone_only }
import ./progress
import ./scenes { Trip, call_off_trip, column, list_on, names_in, posting }
import ./phoning

with scenarios

// Pat and Quin share a phone, and Rua has another.
fn pats_house() -> Trip {
  trip = call_off_trip(["Ann"], ["Pat", "Quin", "Rua"])
  trip.set_number("Pat", "03 555 0101")
  trip.set_number("Quin", "(03) 555-0101")
  trip.set_number("Rua", "021 555 0199")
  trip
}

fn on_board(trip: Trip, name: Str) -> List<List<Text>> { names_in(trip.card(name).households) }

fn for_leaders(trip: Trip) -> List<List<Text>> {
  names_in(trip.lee.send(Server.progress.of_notice(trip.notice_id)).households)
}

test "a household has just those who were sent the notice and haven't heard, even if paused or gone" {
  play(() => {
    var trip = call_off_trip([], ["Pat", "Quin", "Rua", "Sam"])
    trip.ids["Tui"] = phone_only(trip.lee, "Tui")
    for name in ["Pat", "Quin", "Rua", "Sam", "Tui"] { trip.set_number(name, "03 555 0101") }
    trip.reach("Lee", "Pat")
    trip.set_paused("Quin", true)
    trip.set_left("Rua", true)
    expect for_leaders(trip) == [["Quin", "Rua", "Sam"]]
  })
}

test "people who have no number don't share one" {
  play(() => {
    trip = pats_house()
    for name in ["Pat", "Quin"] { trip.set_number(name, none) }
    expect for_leaders(trip).is_empty()
  })
}

test "a member's household leaves out someone whose call they weren't given on that notice" {
  play(() => {
    trip = call_off_trip(["Ann", "Bo"], ["Pat", "Quin", "Rua", "Sam"])
    for name in ["Pat", "Quin", "Sam"] { trip.set_number(name, "03 555 0101") }
    hut = trip.with_more_news()
    for name in ["Ann", "Bo"] { trip.volunteer(name) }
    expect trip.list_of("Bo") == ["Sam"]
    expect on_board(trip, "Ann") == [["Pat", "Quin"]] and on_board(trip, "Bo").is_empty()
    expect on_board(trip, "Lee") == [["Pat", "Quin", "Sam"]] and on_board(hut, "Ann").is_empty()
  })
}

test "a household doesn't give away a number that's new since the member had the call" {
  play(() => {
    trip = pats_house()
    trip.volunteer("Ann")
    trip.set_paused("Rua", true)
    trip.set_number("Rua", "03 555 0101")
    expect on_board(trip, "Ann") == [["Pat", "Quin"]]

    // Once it's on her list, she can see it anyway.
    trip.set_paused("Rua", false)
    trip.set_number("Rua", "03 5550101")
    expect on_board(trip, "Ann") == [["Pat", "Quin", "Rua"]]
  })
}

// ## The form

const reply_field = "Any reply for the leaders?"

fn anns_board(trip: Trip) -> BrowserTab {
  trip.volunteer("Ann")
  trip.open_board("Ann")
}

// The names on the open form's boxes.
fn boxes(tab: BrowserTab) -> List<Text> {
  labels = tab.texts(css("dialog[open] label"))
  labels.filter_map(label => label.strip_prefix("I also spoke to ").map(name => Text(name)))
}

fn tick_quin(tab: BrowserTab) {
  tab.click("Reached Pat")
  tab.click("I also spoke to Quin")
}

fn record_pat_and_quin(tab: BrowserTab) {
  tick_quin(tab)
  tab.type(reply_field, "We'll come on Sunday")
  tab.click("They've heard")
}

// Each person who was phoned and their caller, in order of name.
fn who_told(trip: Trip) -> List<(Text, Text)> {
  heard = trip.lee.send(Server.progress.of_notice(trip.notice_id)).heard
  heard.filter_map(it => (copy it.name, trip.name_of(try it.phoned_by))).sorted()
}

fn level_of(tab: BrowserTab, name: Str) -> Text? {
  tab.attribute(css("[role=treeitem]", showing: name), "aria-level")
}

fn has_warning(tab: BrowserTab) -> Bool { tab.has_text(css(".replies"), "may be someone else's") }

test "one call records a household, and its reply is one person's" with test_tabs {
  play(() => {
    trip = pats_house()
    tab = anns_board(trip)
    tab.click("Reached Pat")
    expect boxes(tab) == ["Quin"] and not tab.is_checked("I also spoke to Quin")
    tab.click("I also spoke to Quin")
    tab.type(reply_field, "We'll come on Sunday")
    tab.click("They've heard")
    expect tab.is_visible("Pat and Quin have heard. Thank you!")
    expect tab.texts(css(".tally")) == ["4 of 5 have heard"] and list_on(tab) == ["Rua"]

    lees = trip.open_progress()
    expect ["Ann", "Pat", "Quin"].map(name => level_of(lees, name) else "") == ["2", "3", "3"]
    expect lees.texts(css(".callers .badge")) == ["2 reached"]
    expect lees.texts(css(".replies .reply")) == ["We'll come on Sunday"]
    expect lees.has_text(css(".replies small"), "Pat, through Ann")
  })
}

test "someone who isn't ticked hasn't heard, and with nobody to tick there's no box"
    with test_tabs {
  play(() => {
    tab = anns_board(pats_house())
    tab.click("Reached Pat")
    tab.click("They've heard")
    expect tab.is_visible("Pat has heard. Thank you!")
    expect tab.texts(css(".tally")) == ["3 of 5 have heard"] and list_on(tab) == ["Quin", "Rua"]
    for name in ["Quin", "Rua"] {
      tab.click("Reached {name}")
      expect tab.texts(css("dialog[open] label")) == [reply_field]
      tab.click("Cancel")
    }
  })
}

test "a number that begins +64 is the same, and only those who are ticked are recorded"
    with test_tabs {
  play(() => {
    trip = pats_house()
    trip.set_number("Rua", "+64 3 555 0101")
    tab = anns_board(trip)
    tab.click("Reached Pat")
    expect boxes(tab) == ["Quin", "Rua"]
    tab.click("I also spoke to Rua")
    tab.click("They've heard")
    expect who_told(trip) == [("Pat", "Ann"), ("Rua", "Ann")] and list_on(tab) == ["Quin"]
  })
}

test "the message's Undo takes back the household" with test_tabs {
  play(() => {
    trip = pats_house()
    tab = anns_board(trip)
    record_pat_and_quin(tab)
    tab.click("Undo")
    expect tab.texts(css(".tally")) == ["2 of 5 have heard"]
    expect list_on(tab) == ["Rua", "Pat", "Quin"] and has_warning(trip.open_progress())
  })
}

test "a leader undoes one of a household" with test_tabs {
  play(() => {
    trip = pats_house()
    record_pat_and_quin(anns_board(trip))
    lees = trip.open_progress()
    lees.hover(css("[role=treeitem]", showing: "Quin"))
    lees.click("Quin hasn't heard")
    lees.click("Phone them again")
    expect who_told(trip) == [("Pat", "Ann")] and not has_warning(lees)
    expect trip.list_of("Ann") == ["Rua", "Quin"]
  })
}

test "a missed call is one person's, and a ring back has the boxes" with test_tabs {
  play(() => {
    trip = pats_house()
    tab = anns_board(trip)
    tab.click("No answer from Pat")
    unreached = trip.lee.send(Server.progress.of_notice(trip.notice_id)).unreached
    expect unreached.map(it => (copy it.name, it.tries.size))
      == [("Pat", 1), ("Quin", 0), ("Rua", 0)]
    expect list_on(tab) == ["Quin", "Rua"]

    if each(false, true) { tab.click("No answer from Quin") }
    tab.click("Pat rang back")
    tab.click("I also spoke to Quin")
    tab.click("They've heard")
    expect who_told(trip) == [("Pat", "Ann"), ("Quin", "Ann")]
  })
}

test "a leader records a household from the leaders' screen" with test_tabs {
  play(() => {
    trip = pats_house()
    trip.acknowledge("Ann")
    tab = trip.open_progress()
    tab.click("Actions for Quin")
    tab.click("I reached them")
    tab.click("I also spoke to Pat")
    tab.click("They've heard")
    expect who_told(trip) == [("Pat", "Lee"), ("Quin", "Lee")] and column(tab, 1) == ["Rua"]
    expect ["Lee", "Pat", "Quin"].map(name => level_of(tab, name) else "") == ["1", "2", "2"]
  })
}

test "someone who has heard meanwhile isn't named, or taken back" with test_tabs {
  play(() => {
    trip = pats_house()
    tab = anns_board(trip)
    tick_quin(tab)
    (first, second) = each(("Quin", "Pat"), ("Pat", "Quin"))
    trip.reach("Lee", first)
    expect becomes_true(5s, () => list_on(tab) == [second, "Rua"])
    tab.click("They've heard")
    expect who_told(trip).sorted_by(it => it.1) == [(second, "Ann"), (first, "Lee")]
    expect tab.is_visible("{second} has heard. Thank you!")
    tab.click("Undo")
    expect who_told(trip) == [(first, "Lee")]
  })
}

test "a household is recorded for one notice alone" with test_tabs {
  play(() => {
    trip = pats_house()
    ids = ["Pat", "Quin"].map(name => trip.id(name))
    hut = Trip {
      ..trip,
      notice_id: trip.lee.send(Server.notices.post(:chosen(ids), posting("Hut"))),
    }

    record_pat_and_quin(anns_board(trip))
    expect who_told(trip) == [("Pat", "Ann"), ("Quin", "Ann")]
    expect hut.status_of("Pat") == :waiting and hut.status_of("Quin") == :waiting
  })
}

test "a tick still counts if a number is edited while the form is open" with test_tabs {
  play(() => {
    trip = pats_house()
    tab = anns_board(trip)
    tick_quin(tab)
    trip.set_number(each("Pat", "Quin"), each(some("03 555 0102"), none))
    wait(5s)
    expect on_board(trip, "Ann").is_empty() and tab.is_checked("I also spoke to Quin")
    tab.click("They've heard")
    expect who_told(trip) == [("Pat", "Ann"), ("Quin", "Ann")]
  })
}

test "a form that's refused records nobody, and keeps its ticks" with test_tabs {
  play(() => {
    trip = pats_house()
    tab = anns_board(trip)
    for _ in 0..10 {
      _ = trip.client("Ann")
        .send(Server.phoning.reached(trip.notice_id, trip.id("Pat"), "Thanks", []))
      trip.undo("Ann", "Pat")
    }

    wait(5s)
    record_pat_and_quin(tab)
    expect tab.has_text(css("dialog[open]"), "That's the limit of 10 replies.")
    expect who_told(trip).is_empty()
    tab.type(reply_field, "")
    tab.click("They've heard")
    expect who_told(trip) == [("Pat", "Ann"), ("Quin", "Ann")]
  })
}

test "a tick doesn't come back after Cancel or a reload" with test_tabs {
  play(() => {
    tab = anns_board(pats_house())
    tick_quin(tab)
    if each(false, true) { tab.reload() } else { tab.click("Cancel") }
    tab.click("Reached Pat")
    expect not tab.is_checked("I also spoke to Quin")
  })
}

test "the boxes are in order of name, whatever the case or the macrons" with test_tabs {
  play(() => {
    names: List<Text> = ["Pat", "Tui", "de Wit", "Āwhina", "Bo"]
    trip = call_off_trip([], names)
    for name in names { trip.set_number(name, "03 555 0101") }
    trip.volunteer("Lee")
    tab = trip.open_board("Lee")
    tab.click("Reached Pat")
    expect boxes(tab) == ["Āwhina", "Bo", "de Wit", "Tui"]
  })
}

test "the message names the whole household, whatever the network does" with test_tabs {
  play(() => {
    trip = pats_house()
    tab = anns_board(trip)
    tick_quin(tab)
    tab.set_network(each(:lost_request(1), :lost_reply(1), :repeat(5s)))
    tab.click("They've heard")
    expect becomes_true(45s, () => tab.is_visible("Pat and Quin have heard. Thank you!"))
    wait(10s)
    expect who_told(trip) == [("Pat", "Ann"), ("Quin", "Ann")]
  })
}
