import server/scenarios { kill, set_peer, start, wait }
import ./mailing { Postbox }
import ./main { play }
import ./notices
import ./people { phone_only }
import ./scenes { Trip, ask_ann, ask_bo, call_off_trip, posting, unanswered_trip }
import ./phoning

with scenarios

fn readiness_of_both(trip: Trip) -> List<readiness.Readiness> {
  ["Ann", "Bo"].map(name => trip.readiness_of(name))
}

test "everyone who is wanted is mailed, and the first to be ready has the call" {
  play(() => {
    trip = unanswered_trip()
    var postbox = Postbox()
    postbox.wait_until(9m + 55s)
    expect readiness_of_both(trip) == [:active, :active]
    postbox.wait_until(10m + 5s)
    expect readiness_of_both(trip) == [:standing_by, :standing_by]
    postbox.wait_until(14m + 50s)
    expect readiness_of_both(trip) == [:standing_by, :standing_by]
    expect postbox.mail_at(15m) == [ask_ann, ask_bo]
    expect readiness_of_both(trip) == [:wanted, :wanted] and trip.status_of("Pat") == :waiting

    postbox.wait_until(17m)
    trip.ready("Bo")
    expect trip.list_of("Bo") == ["Pat"] and readiness_of_both(trip) == [:standing_by, :active]
    expect postbox.mail_by(30m) == []
  })
}

test "someone who has stood by isn't given a missed call, but is asked" {
  play(() => {
    trip = call_off_trip(["Ann", "Bo"], ["Pat"])
    trip.acknowledge("Bo")
    for name in ["Ann", "Bo"] { trip.volunteer(name) }
    var postbox = Postbox()
    expect postbox.mail_by(12m) == []
    trip.miss("Ann", "Pat")
    expect postbox.mail_now() == [ask_bo]
    expect trip.list_of("Bo").is_empty() and trip.readiness_of("Bo") is :wanted

    postbox.wait_until(13m)
    trip.set_paused("Pat", true)
    expect trip.readiness_of("Bo") is :standing_by
    expect postbox.mail_by(1h) == []
  })
}

test "one mail and one press cover two notices, and the mail names nobody" {
  play(() => {
    trip = call_off_trip(["Ann"], ["Pat"])
    var hut = copy trip
    hut.ids["Quin"] = phone_only(trip.lee, "Quin")
    audience: List<Text> = [hut.id("Ann"), hut.id("Quin")]
    hut.notice_id =
      trip.lee.send(Server.notices.post(:chosen(audience), posting("Quin has a bunk")))
    for news in [trip, hut] { news.volunteer("Ann") }
    trip.miss("Ann", "Pat")
    hut.miss("Ann", "Quin")
    var postbox = Postbox()
    postbox.wait_until(16m)
    [letter] = postbox.take_all() else panic("Ann gets one letter")
    expect letter.body.contains("https://app.example")
    expect letter.header("subject") == "Can you make a call?"
    for secret in ["Pat", "Quin", "555"] { expect not letter.body.contains(secret) }

    trip.ready("Ann")
    expect trip.list_of("Ann") == ["Pat"] and hut.list_of("Ann") == ["Quin"]
  })
}

test "a volunteer who is wanted again is only mailed again if they've checked in" {
  play(() => {
    trip = unanswered_trip()
    var postbox = Postbox()
    expect postbox.mail_at(15m) == [ask_ann, ask_bo]
    trip.set_paused("Pat", true)
    trip.ready("Bo")
    wait(10m)
    kill()
    start([])
    trip.set_paused("Pat", false)
    expect readiness_of_both(trip) == [:wanted, :wanted] and postbox.mail_now() == [ask_bo]
  })
}

type Meanwhile = nothing | bo_is_ready | ann_leaves | ann_hands_back

test "a request that's held up is sent if it's still true, and counts even if it's dropped" {
  play(() => {
    trip = unanswered_trip()
    var postbox = Postbox()
    set_peer("smtp", :down)
    postbox.wait_until(16m)
    meanwhile = each(Meanwhile.all)
    match meanwhile {
      :nothing => {}
      :bo_is_ready => trip.ready("Bo")
      :ann_leaves => trip.set_left("Ann", true)
      :ann_hands_back => trip.client("Ann").send(Server.phoning.hand_back())
    }

    postbox.wait_until(18m)
    set_peer("smtp", :ok)
    expect postbox.mail_by(19m) == match meanwhile {
      :nothing => [ask_ann, ask_bo]
      :bo_is_ready => []
      :ann_leaves | :ann_hands_back => [ask_bo]
    }

    if meanwhile is :bo_is_ready {
      trip.miss("Bo", "Pat")
      expect trip.readiness_of("Ann") is :wanted and postbox.mail_now() == []
    }
  })
}

test "a request from before a check-in isn't sent beside the next one" {
  play(() => {
    trip = unanswered_trip()
    var postbox = Postbox()
    set_peer("smtp", :down)
    postbox.wait_until(16m)
    trip.ready("Ann")
    trip.miss("Ann", "Pat")
    kill()
    wait(16m)
    set_peer("smtp", :ok)
    start([])
    expect postbox.mail_by(33m) == [ask_ann, ask_bo]
  })
}
