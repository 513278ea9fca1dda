// Plays random evenings with two notices against the real server. It keeps its own plain account of
// what people have done, and after every step checks the lists that they're shown against that.
import random
import server/scenarios { kill, start, wait }
import ./board
import ./main { play }
import ./notices { posting }
import ./phoning
import ./scenes { Trip, call_off_trip }

const members: List<Text> = ["Ann", "Bo", "Cy", "Di"]
const by_phone: List<Text> = ["Pat", "Quin", "Rua", "Sam", "Tui", "Uma"]

data Listing { person: Text, caller: Text, notice: Text }

data Evening {
  heard: Set<(Text, Text)> = Set(),        // a notice and a person
  offered: Set<(Text, Text)> = Set(),      // a notice and a caller
  just_missed: Set<(Text, Text)> = Set(),  // a person and a caller
  last_missed: Map<Text, Text> = Map(),
  lists: List<Listing> = [],
}

fn Evening.load(self, caller: Str) -> Int { @lists.count(it => it.caller == caller) }

fn Evening.free_callers(self, notice: Text, person: Text) -> List<Text> {
  members.filter(caller => {
    @offered.has((notice, caller)) and @load(caller) < 3 and not @just_missed.has((person, caller))
  })
}

fn Evening.hear(edit self, notice: Text, person: Text) {
  @heard.add((notice, person))
  @last_missed.swap_remove(person)
  for caller in members { @just_missed.swap_remove((person, caller)) }
}

fn Evening.stop(edit self, notices: [Text], caller: Text) {
  for notice in notices { @offered.swap_remove((notice, caller)) }
}

fn lists_shown(trip: Trip) -> List<Listing> {
  members.flat_map(caller => trip.client(caller).send(Server.board.cards()).flat_map(card => {
    card.to_call.map(it => Listing { person: it.name, caller, notice: card.news.id })
  }))
}

fn Evening.check_lists(self, notices: [Text]) {
  for Listing { person, caller, notice } in @lists {
    expect @lists.count(it => it.person == person) == 1
    expect @load(caller) <= 3
    expect @offered.has((notice, caller)) and not @heard.has((notice, person))
    expect not @just_missed.has((person, caller))
  }

  for notice in notices {
    for person in members + by_phone {
      is_waiting = not @heard.has((notice, person)) and not @lists.any(it => it.person == person)
      if is_waiting { expect @free_callers(notice, person).is_empty() }
    }
  }
}

// The order in which several calls were given out can't be seen, so this judges lone ones.
fn Evening.check_fair(self, earlier: [Listing]) {
  [given] = @lists.filter(it => not earlier.has(it)) else return
  missed_by = @last_missed.get(given.person)
  for other in @free_callers(given.notice, given.person) {
    if other == given.caller or missed_by == other { continue }
    expect missed_by != given.caller and @load(given.caller) - 1 <= @load(other)
  }
}

fn Evening.make_call(edit self, trip: Trip, call: Listing, is_answered: Bool) {
  (client, person_id) = (trip.client(call.caller), trip.id(call.person))
  if is_answered {
    expect client.send(Server.phoning.reached(call.notice, person_id, none))
    @hear(call.notice, call.person)
  } else {
    client.send(Server.phoning.missed(call.notice, person_id, :no_answer))
    @just_missed.add((call.person, call.caller))
    @last_missed[call.person] = call.caller
  }
}

// This is long enough for a second try. timers.tests checks who then counts as having gone quiet.
fn Evening.pause(edit self, trip: Trip) {
  wait(16m)
  @just_missed = Set()
  for caller in members {
    cards = trip.client(caller).send(Server.board.cards())
    for card in cards {
      if card.help is :went_quiet { @offered.swap_remove((card.news.id, caller)) }
    }
  }
}

test "the lists follow the rules all evening" with scenarios {
  set_time_limit(5m)
  var rng = random.new(each(1..=12))
  play(() => {
    trip = call_off_trip(members, by_phone)
    second = trip.lee.send(Server.notices.post(:chosen(trip.ids.values()), posting("Hut is full")))
    notices: List<Text> = [trip.notice_id, second]
    var evening = Evening {}
    for _ in 0..60 {
      (member, notice, roll) = (members[rng.below(4)], notices[rng.below(2)], rng.below(20))
      if roll < 6 {
        trip.client(member).send(Server.board.acknowledge(notice, roll < 5))
        evening.hear(notice, member)
        if roll < 5 { evening.offered.add((notice, member)) }
      } else if roll == 6 {
        trip.client(member).send(Server.phoning.hand_back())
        evening.stop(notices, member)
      } else if roll == 7 {
        kill()
        start([])
      } else if roll < 10 {
        evening.pause(trip)
      } else if not evening.lists.is_empty() {
        evening.make_call(trip, copy evening.lists[rng.below(evening.lists.size)], roll < 13)
      }

      earlier = replace(edit evening.lists, lists_shown(trip))
      evening.check_lists(notices)
      if roll is not 8 | 9 { evening.check_fair(earlier) }
    }
  })
}
