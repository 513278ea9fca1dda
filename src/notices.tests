import test_tabs { css }
import server/scenarios
import ./account { joined, signed_in }
import ./main { play }

test "a leader's notices are on the board, newest first" with scenarios, test_tabs {
  play(() => {
    (admin, ann) = (signed_in("admin"), joined("ann"))
    tab = ann.open_tab("/")
    expect tab.is_visible("No news is good news")
    for headline in ["Trip is off", "Trip is on"] {
      admin.send(Server.notices.post(Headline.of(headline) else panic("fits"), "Ask Lee."))
    }

    tab.reload()
    expect tab.texts(css("article h2")) == ["Trip is on", "Trip is off"]
    expect ann.send(Server.notices.post("Party", "At mine.")) fails e and e.kind is :forbidden
  })
}
