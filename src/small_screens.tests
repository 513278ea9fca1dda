// Scenes on a board that has little room.
import test_tabs { BoundingBox, BrowserTab, css }
import server/scenarios
import ./board { list_on }
import ./main { play }
import ./scenes { call_off_trip }
import ./progress

with scenarios, test_tabs

// A tab can't change the browser's text size. The styles go by rem, so this narrows the window in
// proportion instead. That's the harder test, since whatever is in pixels doesn't shrink with it.
fn set_screen(tab: BrowserTab, width: Int, text_size: Int) {
  tab.resize(width * 16 / text_size, 640 * 16 / text_size)
}

fn is_inside(inner: BoundingBox, outer: BoundingBox) -> Bool {
  outer.x <= inner.x + 0.5 and inner.x + inner.width <= outer.x + outer.width + 0.5
}

test "on a small phone, a caller can record a wrong number and a voicemail, and hand back" {
  play(() => {
    long_name = "Wiremu Te Rangikaheke-Fotheringham"
    trip = call_off_trip(["Ann"], ["Pat", "Quin", long_name])
    trip.volunteer("Ann")
    tab = trip.open_board("Ann")
    (width, text_size) = each((320, 16), (320, 20), (390, 20))
    set_screen(tab, width, text_size)
    expect list_on(tab) == ["Pat", "Quin", long_name]
    card = tab.bounding_box(css(".notice"))
    expect tab.bounding_boxes(css(".notice :is(h4, a, button, p)")).all(it => is_inside(it, card))
    expect not tab.overflows_horizontally(css("html"))

    for (name, outcome) in [("Pat", "Wrong number"), ("Quin", "Left a message")] {
      tab.tap("More for {name}")
      tab.tap(outcome)
    }

    tab.tap("Hand my calls back")
    unreached = trip.lee.send(Server.progress.of_notice(trip.notice_id)).unreached
    expect unreached.map(it => it.tries.map(miss => miss.kind))
      == [[:wrong_number], [:left_message], []]
    expect trip.card("Ann").help is :handed_back
  })
}
