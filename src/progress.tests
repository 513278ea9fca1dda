// Scenes on the screen where a leader follows a notice.
import calls { Edit }
import test_tabs { BrowserTab, css }
import server/scenarios { becomes_true, wait }
import ./account { signed_in }
import ./main { play }
import ./notices
import ./people { phone_of }
import ./roll { Details }
import ./scenes { Trip, call_off_trip, column, posting, trip_with_ann_calling }
import ./phoning
import ./board

with scenarios, test_tabs

fn figures(tab: BrowserTab) -> List<Text> { tab.texts(css(".stats dd")) }

test "the leader sees who remains unreached, and why" {
  play(() => {
    trip =
      call_off_trip(["Ann", "Bo", "Cy", "Di", "Ed"], ["Pat", "Quin", "Rua", "Sam", "Tui", "Uma"])
    for name in ["Bo", "Cy"] { trip.acknowledge(name) }
    details = Details { name: "Di", phone: phone_of("Di") }
    _ = trip.client("Di")
      .send(Server.account.update(Edit.of(details, Details { name: "Di", phone: none })))
    trip.volunteer("Ann")
    trip.miss("Ann", "Pat")
    for name in ["Quin", "Rua"] { trip.reach("Ann", name) }

    tab = trip.open_board("Lee")
    tab.click("See who has heard")
    expect tab.texts(css(".tally")) == ["6 of 12 have heard"]
    expect figures(tab) == ["4", "2", "3", "2", "1"]
    expect column(tab, 1) == ["Di", "Ed", "Pat", "Sam", "Tui", "Uma"]
    expect column(tab, 2)[..3] == ["No number", phone_of("Ed"), phone_of("Pat")]
    expect column(tab, 3) == [
      "Needs a number", "Waiting for a caller", "Waiting for another try", "On Ann's list",
      "On Ann's list", "On Ann's list",
    ]
    expect column(tab, 4)[1] == "None yet" and column(tab, 4)[2].starts_with("Ann got no answer")
  })
}

test "the leader is warned when nobody is calling, and can finish the job alone" {
  play(() => {
    trip = call_off_trip(["Ann"], ["Pat"])
    trip.volunteer("Ann")
    tab = trip.open_progress()
    expect tab.count(css(".alert")) == 0
    trip.client("Ann").send(Server.phoning.hand_back())
    expect becomes_true(5s, () => tab.has_text(css("main"), "Nobody is making calls."))

    for item in ["I got no answer", "I left a message"] {
      tab.click("Actions for Pat")
      tab.click(item)
    }

    expect column(tab, 4)[0].starts_with("Lee left a message")
      and column(tab, 4)[0].ends_with("(2 tries so far)")
    tab.click("Actions for Pat")
    tab.click("I reached them")
    tab.click("They've heard")
    expect tab.texts(css(".alert")) == ["Everyone has heard. Ka pai!"]
    expect figures(tab) == ["2", "1", "0", "0", "0"]
  })
}

test "someone who is on a list for other news is shown as waiting" {
  play(() => {
    trip = call_off_trip(["Ann"], ["Pat"])
    trip.volunteer("Ann")
    id = trip.lee.send(Server.notices.post(:chosen([trip.id("Pat")]), posting("Hut is full")))
    tab = trip.lee.open_tab("/notices/{id}")
    expect column(tab, 3) == ["Ann has them for other news"]
    expect figures(tab) == ["1", "0", "0", "1", "0"]
  })
}

test "another leader has to acknowledge the news before they phone, and a member can't look" {
  play(() => {
    trip = call_off_trip(["Ann"], ["Pat"])
    admin = signed_in("admin")
    tab = admin.open_tab("/notices/{trip.notice_id}")
    expect not tab.is_visible("Actions for Pat")
    expect admin.send(Server.phoning.reached(trip.notice_id, trip.id("Pat"), none, [])) fails e
      and e.kind is :forbidden
    admin.send(Server.board.acknowledge(trip.notice_id, false))
    expect becomes_true(5s, () => tab.is_visible("Actions for Pat"))

    expect not trip.open_board("Ann").is_visible("See who has heard")
    expect trip.client("Ann").send(Server.progress.of_notice(trip.notice_id)) fails e
      and e.kind is :forbidden
  })
}

test "the leader sees each reply, what each caller is doing, and who told whom" {
  play(() => {
    trip = call_off_trip(["Ann", "Bo", "Cy"], ["Pat", "Quin", "Rua"])
    trip.client("Ann").send(Server.board.acknowledge(trip.notice_id, true, "I have the van"))
    trip.reach("Ann", "Pat")
    trip.reach("Ann", "Bo")
    trip.client("Ann").send(Server.phoning.hand_back())
    wait(2m)
    trip.volunteer("Bo")
    _ = trip.client("Bo")
      .send(Server.phoning.reached(trip.notice_id, trip.id("Rua"), "Needs a lift", []))

    tab = trip.open_progress()
    expect tab.texts(css(".replies p")) == ["Needs a lift", "I have the van"]
    expect tab.texts(css(".replies small")).map(it => Text(it.cut(':').0))
      == ["Rua, through Bo, 9", "Ann, 9"]
    expect tab.texts(css(".callers strong")) == ["Bo", "Ann"]
    expect tab.texts(css(".callers small")) == ["Ringing Cy and Quin", "Has stopped calling"]
    expect tab.texts(css(".callers .badge")) == ["1 reached", "2 reached"]
    for name, level in Map.of(
      [("Lee", 1), ("Ann", 2), ("Pat", 3), ("Bo", 3), ("Rua", 4)],
      it => it,
    ) {
      expect tab.attribute(css("[role=treeitem]", showing: name), "aria-level") == "{level}"
    }

    expect tab.count(css("[role=treeitem]")) == 5
  })
}

test "a caller who leaves the club has stopped calling, and their offer stands if they rejoin" {
  play(() => {
    trip = trip_with_ann_calling()
    trip.set_left("Ann", true)
    tab = trip.open_progress()
    expect tab.texts(css(".callers small")) == ["Has stopped calling"]
    expect column(tab, 1) == ["Pat", "Quin"]
    expect column(tab, 3) == ["Waiting for a caller", "Waiting for a caller"]

    is_prompt = each(true, false)
    if not is_prompt { wait(11m) }
    tab.click("Roll")
    tab.click("Actions for Ann")
    tab.click("Has rejoined")
    tab.back()
    (doing, status) = if is_prompt {
      ("Ringing Pat and Quin", "On Ann's list")
    } else {
      ("Standing by, and wanted for a call", "Waiting for a caller")
    }

    expect tab.texts(css(".callers small")) == [doing] and column(tab, 3) == [status, status]
  })
}

test "a reply that the leader is typing is kept when the last person acknowledges" {
  play(() => {
    trip = call_off_trip(["Ann"], [])
    tab = trip.open_progress()
    tab.click("Actions for Ann")
    tab.click("I reached them")
    tab.type("Any reply for the leaders?", "Has the club's beacon")
    trip.acknowledge("Ann")
    expect becomes_true(5s, () => tab.has_text(css("main"), "Everyone has heard."))
    tab.click("They've heard")
    expect tab.texts(css(".replies .reply")) == ["Has the club's beacon"]
  })
}

type Meanwhile = acknowledges | is_reached | is_missed | is_paused | leaves

test "a form about someone stays open, whatever happens to them meanwhile" {
  set_time_limit(2m)
  (item, field) =
    each(("I reached them", "Any reply for the leaders?"), ("Change their number", "Phone number"))
  play(() => {
    trip = call_off_trip(["Ann"], [])
    tab = trip.open_progress()
    tab.click("Actions for Ann")
    tab.click(item)
    tab.type(field, "03 555 01")
    match each(Meanwhile.all) {
      :acknowledges => trip.acknowledge("Ann")
      :is_reached => trip.reach("Lee", "Ann")
      :is_missed => trip.miss("Lee", "Ann")
      :is_paused => trip.set_paused("Ann", true)
      :leaves => trip.set_left("Ann", true)
    }

    wait(5s)
    expect tab.count(css("dialog[open]")) == 1 and tab.value(field) == "03 555 01"
  })
}
