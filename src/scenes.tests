// What the scenes share. mailing.tests has the postbox, and account.tests and people.tests add
// people and sign them in.
import calls { Edit }
import random
import test_tabs { BrowserTab, css }
import server/scenarios { TestClient, kill, start, wait }
import ../share/phone { Phone }
import ./board { Card }
import ./corrections
import ./households { Household }
import ./notices { Posting }
import ./people { invited, phone_only }
import ./phoning { MissKind }
import ./progress { Status }
import ./readiness { Readiness }
import ./roll { Details }
import ./state { Headline }

// Lee, a leader, and the people on a trip. Its methods are about one notice, and `notice_id` is
// empty until he has posted that.
pub data Trip {
  lee: TestClient,
  notice_id: Text = "",
  ids: Map<Text, Text>,
  clients: Map<Text, TestClient>,
}

// ## Setting a scene

// Puts these people on the roll, in this order. Only the `members` among them can sign in.
pub fn plan_trip(names: [Text], members: [Text]) -> Trip {
  (lee, lee_id) = invited("Lee", :leader)
  var ids = Map<Text, Text>(), clients = Map<Text, TestClient>()
  (clients["Lee"], ids["Lee"]) = (copy lee, lee_id)
  for name in names {
    if members.has(name) {
      (clients[name], ids[name]) = invited(name)
    } else {
      ids[name] = phone_only(lee, name)
    }
  }

  Trip { lee, ids, clients }
}

pub fn posting(headline: Str) -> Posting {
  Posting {
    headline: Headline.of(headline) else panic("that isn't a headline"),
    message: "The river is up.",
  }
}

// Lee has told some members and some phone-only people that the trip is off.
pub fn call_off_trip(members: [Text], by_phone: [Text], needed_in: Duration? = none) -> Trip {
  trip = plan_trip(members + by_phone, members)
  news = Posting { ..posting("Trip is off"), needed_by: needed_in.map(time => Clock.now() + time) }
  Trip { ..trip, notice_id: trip.lee.send(Server.notices.post(:chosen(trip.ids.values()), news)) }
}

// Ann has just offered to help, and has Pat and Quin on her list.
pub fn trip_with_ann_calling() -> Trip {
  trip = call_off_trip(["Ann"], ["Pat", "Quin"])
  trip.volunteer("Ann")
  expect trip.list_of("Ann") == ["Pat", "Quin"]
  trip
}

// Ann and Bo have each tried Pat, and have put their phones down.
pub fn unanswered_trip() -> Trip {
  trip = call_off_trip(["Ann", "Bo"], ["Pat"])
  for name in ["Ann", "Bo"] { trip.acknowledge(name) }
  for name in ["Ann", "Bo"] {
    trip.volunteer(name)
    trip.miss(name, "Pat")
  }

  trip
}

// Returns the same trip, with a second notice in place of the first, which stays open.
pub fn Trip.with_more_news(self) -> Trip {
  notice_id = @lee.send(Server.notices.post(:chosen(@ids.values()), posting("Hut is full")))
  Trip { ..self, notice_id }
}

// ## Who is who

pub fn Trip.id(self, name: Str) -> Text { @ids.get(name) else panic("{name} isn't on the trip") }

pub fn Trip.name_of(self, id: Str) -> Text {
  copy (@ids.keys().first_where(name => @id(name) == id) else panic("they aren't on the trip"))
}

pub fn Trip.client(self, name: Str) -> TestClient {
  @clients.get(name) else panic("{name} has no account")
}

// ## What people are shown

pub fn Trip.open_board(self, name: Str) -> BrowserTab { @client(name).open_tab("/") }
pub fn Trip.open_progress(self) -> BrowserTab { @lee.open_tab("/notices/{@notice_id}") }

// The names on a board's list of calls.
pub fn list_on(tab: BrowserTab) -> List<Text> { tab.texts(css(".calls h4")) }

// The texts in one column of the only table on the screen, counting from 1.
pub fn column(tab: BrowserTab, number: Int) -> List<Text> {
  tab.texts(css("tbody tr > :nth-child({number})"))
}

pub fn Trip.card(self, name: Str) -> Card {
  cards = @client(name).send(Server.board.cards())
  cards.first_where(card => card.news.id == @notice_id) else panic("it's not on the board")
}

pub fn Trip.list_of(self, name: Str) -> List<Text> { @card(name).to_call.map(it => it.name) }

pub fn Trip.readiness_of(self, name: Str) -> Readiness { @card(name).readiness }

// What the leaders are shown, or none if the person has heard.
pub fn Trip.status_of(self, name: Str) -> Status? {
  unreached = @lee.send(Server.progress.of_notice(@notice_id)).unreached
  unreached.first_where(it => it.name == name)?.status
}

pub fn names_in(households: [Household]) -> List<List<Text>> {
  households.map(household => household.people.map(it => it.name))
}

// "Can you make a call?", as a Postbox gives it.
pub const ask_ann: Text = "ann: Can you make a call?"
pub const ask_bo: Text = "bo: Can you make a call?"

// ## What happens

pub fn Trip.acknowledge(self, name: Str) {
  @client(name).send(Server.board.acknowledge(@notice_id, false))
}

pub fn Trip.volunteer(self, name: Str) {
  @client(name).send(Server.board.acknowledge(@notice_id, true))
}

pub fn Trip.ready(self, name: Str) { @client(name).send(Server.phoning.ready()) }

pub fn Trip.reach(self, caller: Str, name: Str) {
  _ = @client(caller).send(Server.phoning.reached(@notice_id, @id(name), none, []))
}

// Returns who was newly recorded.
pub fn Trip.reach_with(self, caller: Str, name: Str, ticked: [Text]) -> List<Text> {
  request = Server.phoning.reached(@notice_id, @id(name), none, ticked.map(it => @id(it)))
  @client(caller).send(request).map(it => it.name)
}

pub fn Trip.miss(self, caller: Str, name: Str, kind: MissKind = :no_answer) {
  _ = @client(caller).send(Server.phoning.missed(@notice_id, @id(name), kind))
}

pub fn Trip.undo(self, caller: Str, name: Str, others: [Text] = []) {
  other_ids = others.map(it => @id(it))
  @client(caller).send(Server.corrections.not_reached(@notice_id, @id(name), other_ids))
}

pub fn Trip.set_paused(self, name: Str, is_paused: Bool) {
  @lee.send(Server.corrections.set_paused(@notice_id, @id(name), is_paused))
}

pub fn Trip.set_left(self, name: Str, has_left: Bool) { set_left_by(@lee, @id(name), has_left) }

pub fn set_left_by(leader: TestClient, id: Text, has_left: Bool) {
  leader.send(Server.people.set_left(id, has_left))
}

pub fn Trip.set_number(self, name: Str, phone: Phone?) {
  entry = @lee.send(Server.people.list()).first_where(it => it.id == @id(name))
  saved = entry?.details else panic("{name} isn't on the roll")
  _ = @lee.send(Server.people.update(@id(name), Edit.of(saved, Details { ..saved, phone })))
}

pub fn outage(length: Duration) {
  kill()
  wait(length)
  start([])
}

// ## Random scenes

pub fn one_of<T: Copy>(edit rng: random.Rng, choices: [T]) -> T {
  copy choices[rng.below(choices.size)]
}
