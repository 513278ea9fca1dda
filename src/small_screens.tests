// Scenes on a board that has little room.
import test_tabs { BoundingBox, BrowserTab, css }
import server/scenarios { TestClient, wait }
import ./account { signed_in }
import ./main { play }
import ./notices { Posting }
import ./scenes { Trip, call_off_trip, list_on }
import ./state { Headline, Message, ReplyText }
import ./progress
import ./phoning

with scenarios, test_tabs

// A tab can't change the browser's text size. The styles go by rem, so this narrows the window in
// proportion instead. That's the harder test, since whatever is in pixels doesn't shrink with it.
fn open_on(client: TestClient, screen: (Int, Int)) -> BrowserTab {
  (width, text_size) = screen
  tab = client.open_tab("/")
  tab.resize(width * 16 / text_size, 640 * 16 / text_size)
  tab
}

fn is_inside(inner: BoundingBox, outer: BoundingBox) -> Bool {
  outer.x <= inner.x + 0.5 and inner.x + inner.width <= outer.x + outer.width + 0.5
}

test "on a small phone, a caller can record a wrong number and a voicemail, and hand back" {
  play(() => {
    long_name = "Wiremu Te Rangikaheke-Fotheringham"
    trip = call_off_trip(["Ann"], ["Pat", "Quin", long_name])
    trip.volunteer("Ann")
    tab = open_on(trip.client("Ann"), each((320, 16), (320, 20), (390, 20)))
    expect list_on(tab) == ["Pat", "Quin", long_name]
    card = tab.bounding_box(css(".notice"))
    expect tab.bounding_boxes(css(".notice :is(h4, a, button, p)")).all(it => is_inside(it, card))
    expect not tab.overflows_horizontally(css("html"))

    for (name, outcome) in [("Pat", "Wrong number"), ("Quin", "Left a message")] {
      tab.tap("More for {name}")
      expect is_inside(tab.bounding_box(css("[role=menu]")), card)
      tab.tap(outcome)
    }

    tab.tap("Hand my calls back")
    unreached = trip.lee.send(Server.progress.of_notice(trip.notice_id)).unreached
    expect unreached.map(it => it.tries.map(miss => miss.kind))
      == [[:wrong_number], [:left_message], []]
    expect trip.card("Ann").help is :handed_back
  })
}

const parts: List<Text> = [
  "html", "header", "nav", "main", ".notice", ".part", ".row", "li", "dialog", ".toast",
  "[role=menu]",
] + ["h1", "h2", "h3", "h4", "p", "small", "label", ".badge", "a", "button"]

// Nothing may spill out of the box that holds it, or out of the window.
fn expect_whole(tab: BrowserTab) {
  expect parts.filter(it => tab.is_visible(css(it)) and tab.overflows_horizontally(css(it))) == []
  window = tab.bounding_box(css("html"))
  expect tab.bounding_boxes(css(parts.join(", "))).filter(it => not is_inside(it, window)) == []
}

// Names are as long as they may be, and have no spaces to break at.
fn longest(letter: Str) -> Text { letter.repeat(100) }

fn wordy_trip() -> Trip {
  trip = call_off_trip(["Ann", "Bo {"B".repeat(97)}"], ["P", "Q", "R", "S"].map(longest))
  for letter in ["P", "Q"] {
    trip.set_number(longest(letter), "+64.(0).3..5.5.5..0.1.0.1..2.3.4.5")
  }

  update = Posting {
    headline: Headline.of("W".repeat(120)) else panic("that's a headline"),
    message: Message.of("W".repeat(2_000)) else panic("that's a message"),
    needed_by: Clock.now() + 5m,
  }

  Trip { ..trip, notice_id: trip.lee.send(Server.notices.post_update(trip.notice_id, update)) }
}

test "every part of the board is whole on every screen, whatever it has to say" {
  set_time_limit(3m)
  play(() => {
    screen = each((320, 20), (320, 16), (390, 20), (641, 16), (1024, 20), (1280, 16))
    admins = open_on(signed_in("admin"), screen)
    expect_whole(admins)  // with no news
    (trip, bo) = (wordy_trip(), "Bo {"B".repeat(97)}")
    wait(5s)
    expect admins.is_visible("See who has heard")
    expect_whole(admins)
    admins.close()

    trip.volunteer(bo)
    for letter in ["P", "Q", "R", "S"] { trip.miss(bo, longest(letter), :left_message) }
    reply = ReplyText.of("W".repeat(500))
    _ = trip.client(bo).send(Server.phoning.reached(trip.notice_id, trip.id("Ann"), reply, []))
    tab = open_on(trip.client("Ann"), screen)
    expect_whole(tab)
    for button in [
      "Got it, and I can make calls",
      "More for {longest("R")}",
      "Wrong number",
      "Reached {longest("P")}",
      "They've heard",
      "Hand my calls back",
      "Send a reply",
      "Cancel",
    ] {
      tab.tap(button)
      expect_whole(tab)
      wait(15s)  // for any toast to go
    }

    tab.close()
    wait(16m)
    bos = open_on(trip.client(bo), screen)
    expect bos.is_visible("Someone is waiting for a call.")
    expect_whole(bos)
  })
}
