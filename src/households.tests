import server/scenarios
import ./main { play }
import ./people { phone_only }
import ./progress
import ./scenes { Trip, call_off_trip }

with scenarios

// Pat and Quin share a phone, and Rua has another.
fn pats_house() -> Trip {
  trip = call_off_trip(["Ann"], ["Pat", "Quin", "Rua"])
  trip.set_number("Pat", "03 555 0101")
  trip.set_number("Quin", "(03) 555-0101")
  trip.set_number("Rua", "021 555 0199")
  trip
}

pub fn names_in(households: [Household]) -> List<List<Text>> {
  households.map(household => household.people.map(it => it.name))
}

fn on_board(trip: Trip, name: Str) -> List<List<Text>> { names_in(trip.card(name).households) }

fn for_leaders(trip: Trip) -> List<List<Text>> {
  names_in(trip.lee.send(Server.progress.of_notice(trip.notice_id)).households)
}

test "a household has just those who were sent the notice and haven't heard, even if paused or gone" {
  play(() => {
    var trip = call_off_trip([], ["Pat", "Quin", "Rua", "Sam"])
    trip.ids["Tui"] = phone_only(trip.lee, "Tui")
    for name in ["Pat", "Quin", "Rua", "Sam", "Tui"] { trip.set_number(name, "03 555 0101") }
    trip.reach("Lee", "Pat")
    trip.set_paused("Quin", true)
    trip.lee.send(Server.people.set_left(trip.id("Rua"), true))
    expect for_leaders(trip) == [["Quin", "Rua", "Sam"]]
  })
}

test "people who have no number don't share one" {
  play(() => {
    trip = pats_house()
    for name in ["Pat", "Quin"] { trip.set_number(name, none) }
    expect for_leaders(trip).is_empty()
  })
}

test "a member's household leaves out someone whose call they weren't given on that notice" {
  play(() => {
    trip = call_off_trip(["Ann", "Bo"], ["Pat", "Quin", "Rua", "Sam"])
    for name in ["Pat", "Quin", "Sam"] { trip.set_number(name, "03 555 0101") }
    hut = trip.with_more_news()
    for name in ["Ann", "Bo"] { trip.volunteer(name) }
    expect trip.list_of("Bo") == ["Sam"]
    expect on_board(trip, "Ann") == [["Pat", "Quin"]] and on_board(trip, "Bo").is_empty()
    expect on_board(trip, "Lee") == [["Pat", "Quin", "Sam"]] and on_board(hut, "Ann").is_empty()
  })
}

test "a household doesn't give away a number that's new since the member had the call" {
  play(() => {
    trip = pats_house()
    trip.volunteer("Ann")
    trip.set_paused("Rua", true)
    trip.set_number("Rua", "03 555 0101")
    expect on_board(trip, "Ann") == [["Pat", "Quin"]]

    // Once it's on her list, she can see it anyway.
    trip.set_paused("Rua", false)
    trip.set_number("Rua", "03 5550101")
    expect on_board(trip, "Ann") == [["Pat", "Quin", "Rua"]]
  })
}
