import calls { Edit }
import test_tabs { css }
import server/scenarios { wait }
import ./board
import ./main { play }
import ./notices
import ./people { phone_of, phone_only }
import ./roll { Details }
import ./scenes { Trip, call_off_trip, column, list_on, posting, trip_with_ann_calling }
import ./account
import ./phoning

with scenarios

const not_theirs = "Only their caller or a leader can undo that."
const not_sent = "They weren't sent this notice."
const on_the_page = "Bo has acknowledged it on the page, so they have heard."

test "a wrong number isn't handed on until a leader has corrected it" with test_tabs {
  play(() => {
    trip = call_off_trip(["Ann", "Bo"], ["Pat"])
    for name in ["Ann", "Bo"] { trip.volunteer(name) }
    anns = trip.open_board("Ann")
    anns.click("More for Pat")
    anns.click("Wrong number")
    expect list_on(anns).is_empty() and trip.list_of("Bo").is_empty()

    tab = trip.open_progress()
    expect column(tab, 3) == ["Wrong number"]
    tab.click("Actions for Pat")
    tab.click("Change their number")
    tab.type("Phone number", "03 555 0199")
    tab.click("Save")
    expect trip.card("Bo").to_call.map(it => it.phone) == [some("03 555 0199")]
  })
}

test "resuming the calls after a wrong number doesn't cut short its caller's 15 minutes"
    with test_tabs {
  play(() => {
    trip = trip_with_ann_calling()
    trip.miss("Ann", "Pat", kind: :wrong_number)
    missed_at = Clock.now()
    tab = trip.open_progress()
    tab.click("Actions for Pat")
    tab.click("Resume their calls")
    expect column(tab, 1) == ["Pat", "Quin"]
    expect column(tab, 3) == ["Waiting for another try", "On Ann's list"]
    wait(missed_at + 14m + 50s - Clock.now())
    expect trip.list_of("Ann") == ["Quin"]
    wait(15s)
    expect trip.list_of("Ann") == ["Quin", "Pat"]
  })
}

test "someone whose calls are paused is still shown as unreached" with test_tabs {
  play(() => {
    trip = call_off_trip(["Ann"], ["Pat"])
    trip.volunteer("Ann")
    tab = trip.open_progress()
    tab.click("Actions for Pat")
    tab.click("Pause their calls")
    expect trip.list_of("Ann").is_empty()
    expect column(tab, 3) == ["Calls paused"] and tab.texts(css(".tally")) == ["2 of 3 have heard"]

    resuming = Server.corrections.set_paused(trip.notice_id, trip.id("Pat"), false)
    expect trip.client("Ann").send(resuming) fails e and e.kind is :forbidden
    tab.click("Actions for Pat")
    tab.click("Resume their calls")
    expect trip.list_of("Ann") == ["Pat"]
  })
}

test "a caller who records the wrong person can undo it, and so can a leader" with test_tabs {
  play(() => {
    trip = call_off_trip(["Ann"], ["Pat", "Quin"])
    trip.volunteer("Ann")
    anns = trip.open_board("Ann")
    anns.click("Reached Pat")
    anns.click("They've heard")
    anns.click("Undo")
    expect list_on(anns) == ["Quin", "Pat"]

    trip.reach("Ann", "Quin")
    tab = trip.open_progress()
    tab.hover(css("[role=treeitem]", showing: "Quin"))
    tab.click("Quin hasn't heard")
    tab.click("Phone them again")
    expect column(tab, 1) == ["Pat", "Quin"]
  })
}

test "nobody else can undo a call, and nor can anyone once the person has acknowledged" {
  play(() => {
    trip = call_off_trip(["Ann", "Bo", "Cy"], [])
    trip.volunteer("Ann")
    trip.acknowledge("Bo")
    trip.reach("Ann", "Cy")
    undoing = Server.corrections.not_reached(trip.notice_id, trip.id("Cy"))
    expect trip.client("Bo").send(undoing) fails e and e.message == not_theirs
    trip.acknowledge("Cy")
    expect trip.lee.send(undoing) fails e
      and e.message == "Cy has acknowledged it on the page, so they have heard."
  })
}

test "only a leader's undo of a call that wasn't made is accepted, and nobody's after the closing" {
  play(() => {
    trip = trip_with_ann_calling()
    trip.undo("Lee", "Pat")
    expect trip.list_of("Ann") == ["Pat", "Quin"]
    expect trip.undo("Ann", "Pat") fails e and e.message == not_theirs

    trip.reach("Ann", "Pat")
    trip.lee.send(Server.notices.close(trip.notice_id, [trip.id("Quin")]))
    for name in ["Ann", "Lee"] {
      expect trip.undo(name, "Pat") fails e and e.message == "A leader has closed that notice."
    }

    expect trip.status_of("Pat") is none and trip.status_of("Quin") == :closed
  })
}

test "undoing a household passes over someone who has acknowledged, or whose call isn't yours now" {
  play(() => {
    trip = call_off_trip(["Ann", "Bo", "Cy"], ["Pat"])
    trip.volunteer("Ann")
    _ = trip.reach_with("Ann", "Bo", ["Cy", "Pat"])
    trip.acknowledge("Bo")
    trip.undo("Lee", "Cy")
    is_recorded_again = each(false, true)
    if is_recorded_again { trip.reach("Lee", "Cy") }

    trip.undo("Ann", "Bo", ["Cy", "Pat"])
    expect trip.status_of("Bo") is none and trip.status_of("Pat") == :with_caller("Ann")
    expect (trip.status_of("Cy") is none) == is_recorded_again
    expect trip.undo("Ann", "Bo", ["Cy", "Pat"]) fails e and e.message == on_the_page
  })
}

test "an undo that names someone whose call the member never had takes nobody back" {
  play(() => {
    trip = call_off_trip(["Ann"], ["Pat", "Quin"])
    trip.reach("Lee", "Quin")
    trip.volunteer("Ann")
    trip.reach("Ann", "Pat")
    expect trip.undo("Ann", "Pat", ["Quin"]) fails e and e.kind is :forbidden
    expect trip.card("Ann").news.heard_count == 4
  })
}

// Ann reached Pat and Bo, who has since acknowledged. She was also given Quin, who is unreached,
// and Rua, whom Lee reached. Lee reached Sam before she offered, and Tui isn't on the notice.
fn tangled_trip() -> Trip {
  var trip = call_off_trip(["Ann", "Bo"], ["Pat", "Quin", "Rua", "Sam"])
  trip.ids["Tui"] = phone_only(trip.lee, "Tui")
  trip.reach("Lee", "Sam")
  trip.volunteer("Ann")
  trip.reach("Lee", "Rua")
  for name in ["Pat", "Bo"] { trip.reach("Ann", name) }
  trip.acknowledge("Bo")
  trip
}

const named_beside_pat: List<Text> = ["Bo", "Quin", "Rua", "Sam", "Tui"]

test "an undo of one person says why it can't be done" {
  play(() => {
    trip = tangled_trip()
    expect named_beside_pat.map(name => answer_to(() => trip.undo("Ann", name)))
      == [on_the_page, not_theirs, not_theirs, not_theirs, not_theirs]
    expect named_beside_pat.map(name => answer_to(() => trip.undo("Lee", name)))
      == [on_the_page, "", "", "", not_sent]
  })
}

test "an undo of several is refused for a stranger among the others, and passes over the first" {
  play(() => {
    (trip, user) = (tangled_trip(), each("Ann", "Lee"))
    answers = named_beside_pat.map(name => {
      trip.undo(user, name, ["Pat"])
      expect trip.status_of("Pat") is not none
      trip.reach("Ann", "Pat")

      answer = answer_to(() => trip.undo(user, "Pat", [name]))
      expect (trip.status_of("Pat") is not none) == answer.is_empty()
      trip.reach("Ann", "Pat")
      answer
    })

    expect answers
      == if user == "Ann" {
        ["", "", "", not_theirs, not_theirs]
      } else {
        ["", "", "", "", not_sent]
      }
  })
}

// Gives "" for a request that's accepted.
fn answer_to(send: fn() fails calls.CallError) -> Text {
  send() catch e { return copy e.message }
  ""
}

test "undoing a household brings back each person's missed calls" {
  play(() => {
    trip = call_off_trip(["Ann"], ["Pat", "Quin", "Rua"])
    trip.volunteer("Ann")
    for name in ["Pat", "Quin"] { trip.miss("Ann", name) }
    _ = trip.reach_with("Ann", "Pat", ["Quin"])
    trip.undo("Ann", "Pat", ["Quin"])
    expect trip.list_of("Ann") == ["Rua"]
    wait(15m + 5s)
    expect trip.list_of("Ann").sorted() == ["Pat", "Quin", "Rua"]
  })
}

test "after an undo, someone who didn't pick up still goes to a different caller" {
  play(() => {
    trip = call_off_trip(["Ann", "Bo"], ["Pat", "Quin"])
    for name in ["Ann", "Bo"] { trip.volunteer(name) }
    for name in ["Pat", "Quin"] { trip.miss("Ann", name) }
    wait(each(1m, 16m))
    trip.reach("Ann", "Pat")
    trip.undo("Ann", "Pat")
    expect trip.list_of("Ann").is_empty() and trip.list_of("Bo") == ["Quin", "Pat"]
  })
}

test "after an undo, a caller still waits out their 15 minutes, even if that was for older news" {
  play(() => {
    var trip = call_off_trip(["Ann"], ["Pat"])
    trip.volunteer("Ann")
    trip.miss("Ann", "Pat")
    wait(10m)
    trip.notice_id = trip.lee.send(Server.notices.post_update(trip.notice_id, posting("Back on")))
    trip.volunteer("Ann")
    trip.reach("Lee", "Pat")
    trip.undo("Lee", "Pat")
    wait(4m)
    expect trip.list_of("Ann").is_empty()
    wait(61s)
    expect trip.list_of("Ann") == ["Pat"]
  })
}

test "an undo doesn't bring back a miss from before the person last heard some news" {
  play(() => {
    trip = call_off_trip(["Ann"], ["Pat"])
    hut = trip.with_more_news()
    for news in [trip, hut] { news.volunteer("Ann") }
    trip.miss("Ann", "Pat")
    wait(1m)
    for news in [trip, hut] { news.reach("Lee", "Pat") }
    hut.undo("Lee", "Pat")
    expect hut.list_of("Ann") == ["Pat"]
  })
}

test "a reply that was put down to the wrong person isn't shown to them, or passed off as theirs"
    with test_tabs {
  play(() => {
    trip = call_off_trip(["Ann", "Bo"], ["Pat"])
    trip.volunteer("Ann")

    // Ann has just spoken to Pat, and presses Bo's button.
    _ = trip.client("Ann")
      .send(Server.phoning.reached(trip.notice_id, trip.id("Bo"), "I'm unwell", []))
    trip.undo("Ann", "Bo")
    trip.client("Bo").send(Server.board.acknowledge(trip.notice_id, false, "See you there"))
    expect trip.open_board("Bo").texts(css(".reply")) == ["You replied: “See you there”"]

    tab = trip.open_progress()
    expect tab.texts(css(".replies .reply")) == ["See you there", "I'm unwell"]
    expect tab.texts(css(".replies li")).map(it => it.contains("may be someone else's"))
      == [false, true]
  })
}

test "a new number doesn't lift a leader's pause, whoever enters it" {
  play(() => {
    trip = call_off_trip(["Ann", "Bo"], [])
    trip.volunteer("Ann")
    trip.set_paused("Bo", true)
    details = Details { name: "Bo", phone: phone_of("Bo") }
    change = Edit.of(details, Details { ..details, phone: "03 555 0199" })
    _ = if each("Bo", "Lee") == "Bo" {
      trip.client("Bo").send(Server.account.update(change))
    } else {
      trip.lee.send(Server.people.update(trip.id("Bo"), change))
    }

    expect trip.status_of("Bo") == :paused and trip.list_of("Ann").is_empty()
  })
}

test "a wrong number doesn't take the place of a leader's pause" {
  play(() => {
    trip = call_off_trip(["Ann"], ["Pat"])
    trip.volunteer("Ann")
    trip.set_paused("Pat", true)
    trip.miss(each("Ann", "Lee"), "Pat", kind: :wrong_number)
    expect trip.status_of("Pat") == :paused
  })
}

test "a wrong number doesn't stop the calls to one that has changed since the call was given"
    with test_tabs {
  play(() => {
    trip = call_off_trip(["Ann", "Bo"], ["Pat"])
    for name in ["Ann", "Bo"] { trip.volunteer(name) }
    trip.set_number("Pat", "03 555 0199")
    anns = trip.open_board("Ann")
    anns.click("More for Pat")
    anns.click("Wrong number")
    expect trip.status_of("Pat") == :with_caller("Bo")
    expect anns.has_text(css("body"), "Pat has a new number, and will be tried again.")

    bos = trip.open_board("Bo")
    expect bos.texts(css(".calls a")) == ["03 555 0199"]
    expect bos.has_text(css(".last-try"), "Ann got no answer")
    bos.click("More for Pat")
    bos.click("Wrong number")
    expect bos.has_text(css("body"), "The leaders will see that Pat's number is wrong.")
    expect list_on(bos).is_empty() and column(trip.open_progress(), 3) == ["Wrong number"]
  })
}

// Ann found that Pat's number was wrong, and a leader has corrected it.
fn corrected_trip() -> Trip {
  trip = call_off_trip(["Ann"], ["Pat"])
  trip.volunteer("Ann")
  trip.miss("Ann", "Pat", kind: :wrong_number)
  trip.set_number("Pat", "03 555 0199")
  expect trip.list_of("Ann") == ["Pat"]
  trip
}

test "a call that's given out because of a new number is about that number" {
  play(() => {
    trip = corrected_trip()
    trip.miss("Ann", "Pat", kind: :wrong_number)
    expect trip.status_of("Pat") == :wrong_number
  })
}

test "a leader's wrong number stops the calls, unless they were given the call before the change" {
  play(() => {
    (trip, was_given) = (call_off_trip([], ["Pat"]), each(false, true))
    if was_given { trip.volunteer("Lee") }
    trip.set_number("Pat", "03 555 0199")
    trip.set_number("Pat", phone_of("Pat"))  // Putting it back is another change.
    trip.miss("Lee", "Pat", kind: :wrong_number)
    expect trip.status_of("Pat") == if was_given { :waiting } else { :wrong_number }
  })
}

test "an undo doesn't bring back a miss on an old number, but does one on the new" {
  play(() => {
    trip = corrected_trip()
    trip.reach("Ann", "Pat")
    trip.undo("Ann", "Pat")
    expect trip.card("Ann").to_call.map(it => (copy it.name, it.tries.size)) == [("Pat", 1)]

    wait(5m)
    trip.miss("Ann", "Pat")
    trip.reach("Ann", "Pat")
    trip.undo("Ann", "Pat")
    wait(14m + 55s)
    trip.ready("Ann")
    expect trip.status_of("Pat") == :waiting
    wait(10s)
    expect trip.list_of("Ann") == ["Pat"]
  })
}

test "after an undo, a miss on an old number still prefers a different caller for its own notice" {
  play(() => {
    trip = call_off_trip(["Ann", "Bo"], ["Pat", "Quin"])
    for name in ["Ann", "Bo"] { trip.volunteer(name) }
    for name in ["Pat", "Quin"] { trip.miss("Ann", name) }
    trip.set_number("Pat", "03 555 0199")
    trip.reach("Ann", "Pat")
    trip.undo("Ann", "Pat")
    expect trip.list_of("Ann").is_empty() and trip.list_of("Bo") == ["Quin", "Pat"]
  })
}
