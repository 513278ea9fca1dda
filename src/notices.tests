import test_tabs { BrowserTab, css, role }
import server/scenarios { TestClient, becomes_true, wait }
import ./account { joined, signed_in }
import ./board
import ./main { play }
import ./people { invited, phone_only }

with scenarios

pub fn posting(headline: Str) -> Posting {
  Posting {
    headline: Headline.of(headline) else panic("that isn't a headline"),
    message: "The river is up.",
  }
}

fn write_notice(leader: TestClient) -> BrowserTab {
  tab = leader.open_tab("/")
  tab.click("Post news")
  tab.type("Headline", "Trip is off")
  tab.type("Message", "The river is up.")
  tab
}

test "a notice goes to the whole club, and counts who has acknowledged it" with test_tabs {
  play(() => {
    (admin, ann) = (signed_in("admin"), joined("Ann"))
    _ = phone_only(admin, "Bo")
    admin.send(Server.people.set_left(phone_only(admin, "Gone"), true))
    tab = ann.open_tab("/")
    expect tab.is_visible("No news is good news") and not tab.is_visible("Post news")

    write_notice(admin).click("Post it")
    expect becomes_true(5s, () => tab.texts(css("article h2")) == ["Trip is off"])
    expect tab.texts(css(".message")) == ["The river is up."]
    expect tab.texts(css(".tally")) == ["1 of 3 have heard"]
    tab.click("Got it, but I can't call")
    expect tab.texts(css(".tally")) == ["2 of 3 have heard"]
    expect tab.count(css(".markers span")) == 3 and tab.count(css(".markers .heard")) == 2
  })
}

test "a notice for one trip is hidden from the rest of the club" with test_tabs {
  play(() => {
    (ann, bo) = (joined("Ann"), joined("Bo"))
    tab = write_notice(signed_in("admin"))
    tab.type("Who needs to hear?", "Just the people on the trip")
    tab.click("Post it")
    expect tab.is_visible("There's nobody but you to tell. Add some people first.")
    tab.type("People on the trip", "an")
    tab.click(role(:option, "Ann"))
    tab.click("Post it")

    [card] = ann.send(Server.board.cards()) else panic("Ann has one notice")
    expect card.news.recipient_count == 2
    expect bo.send(Server.board.cards()).is_empty()
    expect bo.send(Server.board.acknowledge(card.news.id, false)) fails e and e.kind is :not_found
  })
}

test "what you haven't acknowledged comes first, and then the newest" with test_tabs {
  play(() => {
    (admin, ann) = (signed_in("admin"), joined("Ann"))
    ids = ["First", "Second", "Third"].map(
      it => admin.send(Server.notices.post(:everyone, posting(it)))
    )
    ann.send(Server.board.acknowledge(ids[2], false))
    expect ann.open_tab("/").texts(css("article h2")) == ["Second", "First", "Third"]
  })
}

test "a deadline can't be in the past, and shows once it's overdue" with test_tabs {
  play(() => {
    _ = joined("Ann")
    tab = write_notice(signed_in("admin"))
    tab.type("Everyone needs to know by (optional)", "2027-03-01T08:00")
    tab.click("Post it")
    expect tab.is_visible("That time has already passed.")
    tab.type("Everyone needs to know by (optional)", "2027-03-01T09:10")
    tab.click("Post it")
    expect tab.has_text(css(".deadline"), "Needed by 9:10")
    wait(11m)
    expect tab.has_text(css(".deadline"), "Overdue since 9:10")
  })
}

test "only a leader can post, and only to people who are in the club" {
  play(() => {
    (admin, (ann, ann_id)) = (signed_in("admin"), invited("Ann"))
    expect ann.send(Server.notices.post(:everyone, posting("Party"))) fails e
      and e.kind is :forbidden
    expect admin.send(Server.notices.post(:chosen(["nobody"]), posting("Off"))) fails e
      and e.message == "Someone you chose isn't on the roll."
    admin.send(Server.people.set_left(ann_id, true))
    expect admin.send(Server.notices.post(:chosen([ann_id]), posting("Off"))) fails e
      and e.message == "Ann has left the club."
  })
}
