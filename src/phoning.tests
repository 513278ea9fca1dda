import calls { Edit }
import server/scenarios { kill, start, wait }
import ./main { play }
import ./people { phone_of }
import ./roll { Details }
import ./scenes { call_off_trip }

with scenarios

test "a volunteer works through their list, and hands back the rest" {
  play(() => {
    trip = call_off_trip(["Ann", "Bo"], ["Pat", "Quin", "Rua", "Sam"])
    trip.volunteer("Ann")
    expect trip.list_of("Ann") == ["Pat", "Quin", "Rua"]
    trip.reach("Ann", "Quin")
    expect trip.list_of("Ann") == ["Pat", "Rua", "Sam"]

    trip.volunteer("Bo")
    trip.client("Ann").send(Server.phoning.hand_back())
    expect trip.list_of("Ann").is_empty() and trip.list_of("Bo") == ["Pat", "Rua", "Sam"]
    expect trip.card("Lee").news.heard_count == 4
  })
}

test "handing calls back covers every open notice" {
  play(() => {
    trip = call_off_trip(["Ann"], ["Pat"])
    hut = trip.with_more_news()
    for news in [trip, hut] { news.volunteer("Ann") }
    trip.client("Ann").send(Server.phoning.hand_back())
    for news in [trip, hut] {
      expect news.card("Ann").help is :handed_back and news.list_of("Ann").is_empty()
    }
  })
}

test "only a leader, or someone who was given the call, can record it" {
  play(() => {
    trip = call_off_trip(["Ann", "Bo"], ["Pat", "Quin"])
    expect trip.reach("Bo", "Pat") fails e
      and e.message == "Acknowledge the news yourself before you pass it on."
    trip.acknowledge("Bo")
    trip.volunteer("Ann")
    expect trip.reach("Bo", "Pat") fails e and e.message == "That person isn't on your list."
    trip.reach("Lee", "Pat")
    expect trip.list_of("Ann") == ["Quin"]
  })
}

test "a call that's finished after it was handed on still counts" {
  play(() => {
    trip = call_off_trip(["Ann", "Bo"], ["Pat"])
    for name in ["Ann", "Bo"] { trip.volunteer(name) }
    trip.client("Ann").send(Server.phoning.hand_back())
    expect trip.list_of("Bo") == ["Pat"]
    trip.reach("Ann", "Pat")
    expect trip.list_of("Bo").is_empty()
  })
}

test "acknowledging again from an old screen doesn't withdraw an offer" {
  play(() => {
    trip = call_off_trip(["Ann"], ["Pat"])
    trip.volunteer("Ann")
    trip.acknowledge("Ann")
    expect trip.list_of("Ann") == ["Pat"]
  })
}

test "someone who leaves the club loses their calls, and isn't phoned" {
  play(() => {
    trip = call_off_trip(["Ann", "Bo"], ["Pat", "Quin"])
    for name in ["Ann", "Bo"] { trip.volunteer(name) }
    for name in ["Ann", "Pat"] { trip.lee.send(Server.people.set_left(trip.id(name), true)) }
    expect trip.list_of("Bo") == ["Quin"]
  })
}

test "someone who didn't pick up goes to a different caller, even a busier one" {
  play(() => {
    trip = call_off_trip(["Ann", "Bo"], ["Pat", "Quin", "Rua", "Sam"])
    for name in ["Ann", "Bo"] { trip.volunteer(name) }
    trip.reach("Ann", "Pat")
    expect trip.list_of("Ann") == ["Quin", "Rua"] and trip.list_of("Bo") == ["Sam"]
    trip.miss("Bo", "Sam")
    expect trip.list_of("Ann") == ["Quin", "Rua", "Sam"] and trip.list_of("Bo").is_empty()
  })
}

test "with no other caller, the same one tries again after 15 minutes, even across a restart" {
  play(() => {
    trip = call_off_trip(["Ann"], ["Pat"])
    trip.volunteer("Ann")
    trip.miss("Ann", "Pat")
    wait(14m)
    kill()
    start([])
    expect trip.list_of("Ann").is_empty()
    wait(61s)
    expect trip.list_of("Ann") == ["Pat"]
  })
}

test "two callers don't pass a dead phone straight back and forth" {
  play(() => {
    trip = call_off_trip(["Ann", "Bo"], ["Pat"])
    for name in ["Ann", "Bo"] { trip.volunteer(name) }
    trip.miss("Ann", "Pat")
    wait(5m)
    trip.miss("Bo", "Pat")
    expect trip.list_of("Ann").is_empty() and trip.list_of("Bo").is_empty()
    wait(11m)
    expect trip.list_of("Ann") == ["Pat"]
  })
}

test "a miss from an old screen can't put back someone who has heard" {
  play(() => {
    trip = call_off_trip(["Ann", "Bo"], [])
    trip.volunteer("Ann")
    trip.acknowledge("Bo")
    expect trip.miss("Ann", "Bo") fails e
      and e.message == "Bo has heard now, so there's no need to try again."
  })
}

test "after the 15 minutes, a different caller is still preferred to the one who missed" {
  play(() => {
    trip = call_off_trip(["Ann", "Bo"], ["Pat", "Quin", "Rua", "Sam"])
    for name in ["Ann", "Bo"] { trip.volunteer(name) }
    trip.set_paused("Sam", true)
    trip.miss("Bo", "Sam", kind: each(:no_answer, :left_message, :wrong_number))
    wait(16m)
    trip.reach("Ann", "Pat")
    trip.set_paused("Sam", false)
    expect trip.list_of("Ann") == ["Quin", "Rua", "Sam"] and trip.list_of("Bo").is_empty()
  })
}

test "a different caller is preferred even if the person has been in touch about something else" {
  play(() => {
    trip = call_off_trip(["Ann", "Bo", "Cy"], ["Pat"])
    hut = trip.with_more_news()
    for name in ["Ann", "Bo"] { trip.volunteer(name) }
    trip.set_paused("Cy", true)
    for name in ["Pat", "Cy"] { trip.miss("Ann", name) }
    details = Details { name: "Cy", phone: phone_of("Cy") }
    new_number = Edit.of(details, Details { ..details, phone: "03 555 0199" })
    match each(1..=3) {
      1 => hut.acknowledge("Cy")
      2 => hut.reach("Lee", "Cy")
      else => {
        _ = trip.lee.send(Server.people.update(trip.id("Cy"), new_number))
      }
    }

    trip.set_paused("Cy", false)
    expect trip.list_of("Ann").is_empty() and trip.list_of("Bo") == ["Pat", "Cy"]
  })
}
