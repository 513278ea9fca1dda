// Scenes on a member's board.
import test_tabs { BrowserTab, css }
import server/scenarios { becomes_true }
import ./account { signed_in }
import ./main { play }
import ./people { phone_of }
import ./scenes { call_off_trip, list_on, trip_with_ann_calling }
import ./phoning

with scenarios, test_tabs

test "a volunteer sees three names and numbers, and the next once they've reached one" {
  play(() => {
    tab = call_off_trip(["Ann"], ["Pat", "Quin", "Rua", "Sam"]).open_board("Ann")
    tab.click("Got it, and I can make calls")
    expect list_on(tab) == ["Pat", "Quin", "Rua"]
    expect tab.texts(css(".calls a")) == ["Pat", "Quin", "Rua"].map(name => Text(phone_of(name)))
    expect tab.title() == "(3) Notice board"

    tab.click("Reached Quin")
    tab.click("They've heard")
    expect list_on(tab) == ["Pat", "Rua", "Sam"]
    expect tab.texts(css(".tally")) == ["3 of 6 have heard"]
  })
}

test "someone who can't call is given nobody, and can change their mind twice" {
  play(() => {
    tab = call_off_trip(["Ann"], ["Pat", "Quin"]).open_board("Ann")
    tab.click("Got it, but I can't call")
    expect list_on(tab).is_empty() and tab.is_visible("2 people have yet to hear.")
    tab.click("I can make calls")
    expect list_on(tab) == ["Pat", "Quin"]
    tab.click("Hand my calls back")
    expect list_on(tab).is_empty()
    expect tab.is_visible("You've handed your calls back. 2 people have yet to hear.")
  })
}

test "acknowledging takes you off your caller's screen, and a reply they were typing is kept" {
  play(() => {
    trip = call_off_trip(["Ann", "Bo"], [])
    (ann, bo) = (trip.open_board("Ann"), trip.open_board("Bo"))
    ann.click("Got it, and I can make calls")
    ann.click("Reached Bo")
    ann.type("Any reply for the leaders?", "Has the club's stove")
    bo.type("Reply to the leaders (optional)", "Count me out")
    bo.click("Got it, but I can't call")
    expect becomes_true(5s, () => list_on(ann).is_empty())
    ann.click("They've heard")

    bo.click("Send a reply")
    bo.type("Your reply", "Next week, maybe")
    bo.click("Send")
    expect bo.texts(css(".reply")) == [
      "You replied: “Count me out”",
      "Ann passed on: “Has the club's stove”",
      "You replied: “Next week, maybe”",
    ]
    expect bo.texts(css(".tally")) == ["All 3 have heard"]
    expect trip.card("Bo").phoned_by is none and trip.card("Ann").replies.is_empty()
  })
}

test "a caller who is beaten to someone has nothing to undo, and the reply is still kept" {
  play(() => {
    trip = trip_with_ann_calling()
    tab = trip.open_board("Ann")
    tab.click("Reached Pat")
    trip.reach("Lee", "Pat")
    tab.type("Any reply for the leaders?", "Has the beacon")
    tab.click("They've heard")
    expect tab.is_visible("Pat had already heard. Thanks all the same.")
    expect not tab.is_visible("Undo")

    lees = trip.open_progress()
    expect lees.texts(css(".replies .reply")) == ["Has the beacon"]
    expect lees.has_text(css(".replies small"), "Pat, through Ann")
    expect lees.texts(css(".callers strong")) == ["Ann"]
    expect lees.texts(css(".callers .badge")) == ["0 reached"]
  })
}

test "stopping on a card that has no calls hands back those on the other" {
  play(() => {
    trip = trip_with_ann_calling()
    hut = trip.with_more_news()
    hut.volunteer("Ann")
    expect hut.list_of("Ann").is_empty()
    tab = trip.open_board("Ann")
    tab.click(css("article[aria-label='Hut is full'] button", text: "Stop helping"))
    handed_back = "You've handed your calls back. 2 people have yet to hear."
    expect tab.texts(css("article")).map(it => it.contains(handed_back)) == [true, true]
    expect trip.status_of("Pat") == :waiting and hut.status_of("Pat") == :waiting
  })
}

test "someone who was phoned can sign in and carry the news further" {
  play(() => {
    trip = call_off_trip(["Ann", "Bo", "Cy"], [])
    trip.volunteer("Ann")
    trip.reach("Ann", "Bo")
    trip.client("Ann").send(Server.phoning.hand_back())
    tab = trip.open_board("Bo")
    expect tab.is_visible("Ann phoned you about this.")
    tab.click("Got it, and I can make calls")
    expect list_on(tab) == ["Cy"]
  })
}

test "the next caller sees the last try, and the first can record a call back" {
  play(() => {
    trip = call_off_trip(["Ann", "Bo"], ["Pat", "Quin"])
    for name in ["Ann", "Bo"] { trip.volunteer(name) }
    (ann, bo) = (trip.open_board("Ann"), trip.open_board("Bo"))
    ann.click("No answer from Pat")
    ann.click("More for Quin")
    ann.click("Left a message")
    expect list_on(ann).is_empty()
    expect becomes_true(5s, () => list_on(bo) == ["Pat", "Quin"])
    [first, second] = bo.texts(css(".last-try")) else panic("each has been tried")
    expect first.starts_with("Ann got no answer at 9:00")
      and second.starts_with("Ann left a message")
    expect bo.texts(css(".tally")) == ["3 of 5 have heard"]

    ann.click("Pat rang back")
    ann.click("They've heard")
    expect ann.texts(css(".earlier button")) == ["Quin"]
    expect becomes_true(5s, () => list_on(bo) == ["Quin"])
  })
}

test "a leader isn't pressed to acknowledge another trip's news, but is asked for a number" {
  play(() => {
    _ = call_off_trip(["Ann"], [])
    tab = signed_in("admin").open_tab("/")
    expect tab.title() == "Notice board" and tab.count(css(".unread")) == 0
    expect tab.has_text(css("article"), "This wasn't sent to you.")
    tab.click("Check your name and add your number.")
    tab.type("Phone number", "03 555 0100")
    tab.click("Save")
    tab.click("Board")
    expect tab.count(css(".alert")) == 0
  })
}
