import calls { Edit }
import tasks
import server/scenarios { kill, start, wait }
import ./main { play }
import ./notices { Posting, posting }
import ./scenes { Trip, call_off_trip }

with scenarios

// Ann and Bo have each tried Pat, and have put their phones down.
pub fn unanswered_trip() -> Trip {
  trip = call_off_trip(["Ann", "Bo"], ["Pat"])
  for name in ["Ann", "Bo"] { trip.acknowledge(name) }
  for name in ["Ann", "Bo"] {
    trip.volunteer(name)
    trip.miss(name, "Pat")
  }

  trip
}

test "a call waits for a volunteer who is there, and the others keep their offers" {
  play(() => {
    trip = unanswered_trip()
    wait(2h)
    expect trip.status_of("Pat") == :waiting
    expect trip.card(each("Ann", "Bo")).help is :offered
    trip.ready("Bo")
    expect trip.list_of("Bo") == ["Pat"]
  })
}

type Deed = offers | presses_ready | reaches | misses | replies | undoes | is_refused

test "only offering, recording a call and the button are check-ins" {
  play(() => {
    trip = call_off_trip(["Ann"], ["Pat", "Quin", "Rua"])
    trip.volunteer("Ann")
    trip.reach("Ann", "Rua")
    for name in ["Pat", "Quin", "Rua"] { trip.set_paused(name, true) }
    wait(11m)
    deed = each(Deed.all)
    match deed {
      :offers => trip.volunteer("Ann")
      :presses_ready => trip.ready("Ann")
      :reaches => trip.reach("Ann", "Quin")
      :misses => trip.miss("Ann", "Quin")
      :replies => trip.acknowledge("Ann")
      :undoes => trip.undo("Ann", "Rua")
      :is_refused => {
        expect trip.miss("Ann", "Rua") fails e and e.kind is :invalid
      }
    }

    wait(9m + 55s)
    trip.set_paused("Pat", false)
    expect (trip.list_of("Ann") == ["Pat"])
      == (deed is :offers | :presses_ready | :reaches | :misses)
  })
}

test "a leader who offers as they post checks in, for their other notices too" {
  play(() => {
    trip = call_off_trip([], ["Pat", "Quin"])
    trip.set_paused("Pat", true)
    trip.set_paused("Quin", true)
    trip.volunteer("Lee")
    wait(11m)
    trip.set_paused("Pat", false)
    can_call = each(false, true)
    news = Posting { ..posting("Hut is full"), can_call }
    _ = trip.lee.send(Server.notices.post(:chosen([trip.id("Quin")]), news))
    expect trip.list_of("Lee") == if can_call { ["Pat"] } else { [] }
  })
}

test "the button neither restarts a caller's 20 minutes nor renews an offer" {
  play(() => {
    trip = call_off_trip(["Ann"], ["Pat"])
    trip.volunteer("Ann")
    wait(19m)
    trip.ready("Ann")
    wait(61s)
    expect trip.card("Ann").help is :went_quiet
    wait(1m)
    trip.ready("Ann")
    expect trip.card("Ann").help is :went_quiet and trip.status_of("Pat") == :waiting
  })
}

test "a check-in runs out during an outage" {
  play(() => {
    trip = unanswered_trip()
    wait(6m)
    trip.ready("Ann")
    kill()
    length = each(9m + 30s, 10m + 30s)
    wait(length)
    start([])
    wait(5s)
    expect trip.status_of("Pat") == if length < 10m { :with_caller("Ann") } else { :waiting }
  })
}

test "of two volunteers who press the button at once, one gets the call" {
  play(() => {
    trip = unanswered_trip()
    wait(16m)
    _ = tasks.map(["Ann", "Bo"], name => trip.ready(name))
    expect trip.list_of("Ann") + trip.list_of("Bo") == ["Pat"]
  })
}
