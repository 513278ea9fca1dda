// Plays random evenings against the real server, and keeps a paper tree beside it. After every step
// and every timer, what people are shown and mailed has to be just what's on the paper. The paper
// also says which steps are refused, and when each timer is due.
import calls { Edit }
import random
import server/scenarios { anonymous, checkpoint, kill, start, wait }
import ../share/phone { Phone }
import ./account { mailed_code, signed_in }
import ./board { Card }
import ./households { Household }
import ./mailing { Postbox, reader_of }
import ./main { play }
import ./notices { Posting }
import ./paper_tree { Letter, Listing, PaperTree, by_phone, everyone, leader, members }
import ./people { named, phone_of }
import ./progress { Status }
import ./readiness { Readiness }
import ./roll { Details }
import ./scenes { Trip, call_off_trip, names_in, one_of, posting }
import ./state { Help, MissKind, ReplyText }
import ./phoning
import ./corrections
import ./reset

// Each step has a beat to itself. Timers then fall on beats too, whatever a request's few
// milliseconds add.
const beat = 10s

data Evening {
  trip: Trip,
  paper: PaperTree,
  notice_ids: List<Text>,
  postbox: Postbox,
  rng: random.Rng,
}

// ## What people are shown

data Board {
  member: Text,
  notice_id: Text,
  help: Help,
  to_call: List<(Text, Text)>,  // a name and a number
  may_ring_back: List<Text>,
  boxes: List<List<Text>>,  // on the form for each of `everyone`
  beats_left: Int?,
  readiness: Readiness,
}

data Unreached { notice_id: Text, name: Text, status: Status, tries: List<(Text, MissKind)> }
data Caller { notice_id: Text, name: Text, readiness: Readiness }
data Shown { boards: List<Board> = [], unreached: List<Unreached> = [], callers: List<Caller> = [] }

fn Evening.shown(self) -> Shown {
  var shown = Shown {}
  for member in members.filter(name => not @paper.left.has(name)) {
    for card in @trip.client(member).send(Server.board.cards()).sorted_by(it => it.news.id) {
      shown.boards.push(Board {
        member,
        notice_id: card.news.id,
        help: card.help,
        to_call: card.to_call.map(it => (copy it.name, Text(it.phone else ""))).sorted(),
        may_ring_back: card.earlier.map(it => it.name),
        boxes: everyone.map(name => boxes(card.households, name)),
        beats_left: card.record_by.map(time => beats_until(@paper, time)),
        readiness: card.readiness,
      })
    }
  }

  for notice in @paper.open_notices() {
    notice_id = @notice_ids[notice]
    seen = @trip.lee.send(Server.progress.of_notice(notice_id))
    for it in seen.callers.filter(it => it.help is :offered) {
      shown.callers.push(Caller { notice_id, name: it.name, readiness: it.readiness })
    }

    for it in seen.unreached {
      shown.unreached.push(Unreached {
        notice_id,
        name: it.name,
        status: it.status,
        tries: it.tries.map(miss => (copy miss.caller, miss.kind)),
      })
    }
  }

  shown
}

fn boxes(households: [Household], name: Text) -> List<Text> {
  names_in(households).filter(names => names.has(name)).flat_map(it => it).filter(it => it != name)
}

fn beats_until(paper: PaperTree, time: Moment) -> Int { (time - paper.now).ms() / beat.ms() }

fn expected(paper: PaperTree, notice_ids: [Text]) -> Shown {
  var shown = Shown {}
  for member in members.filter(name => not paper.left.has(name)) {
    for notice in paper.open_notices() {
      part = paper.part(notice, member) else continue
      list = paper.lists.filter(it => it.notice == notice and it.caller == member)
      shown.boards.push(Board {
        member,
        notice_id: notice_ids[notice],
        help: part.help,
        to_call: list
          .map(it => (copy it.person, copy (paper.numbers.get(it.person) else "")))
          .sorted(),
        may_ring_back: everyone.filter(person => {
          call = Listing { notice, caller: member, person }
          paper.given.has(call) and not list.has(call) and paper.is_unreached(notice, person)
        }),
        boxes: everyone.map(person => paper.boxes(Listing { notice, caller: member, person })),
        beats_left: paper.timers.get(:quiet(member)).map(time => beats_until(paper, time)),
        readiness: readiness_of(paper, member),
      })
    }
  }

  for notice in paper.open_notices() {
    for name in members {
      if paper.left.has(name) or paper.part(notice, name)?.help != :offered { continue }
      shown.callers.push(Caller {
        notice_id: notice_ids[notice],
        name,
        readiness: readiness_of(paper, name),
      })
    }

    for name in everyone.filter(it => paper.is_unreached(notice, it)) {
      misses = paper.part(notice, name)?.misses else []
      shown.unreached.push(Unreached {
        notice_id: notice_ids[notice],
        name,
        status: status_of(paper, notice, name),
        tries: misses.map(it => (copy it.by, it.kind)),
      })
    }
  }

  shown
}

fn readiness_of(paper: PaperTree, name: Text) -> Readiness {
  if paper.is_wanted(name) { return :wanted }
  if paper.is_standing_by(name) { :standing_by } else { :active }
}

fn status_of(paper: PaperTree, notice: Int, name: Text) -> Status {
  hold = paper.part(notice, name)?.hold
  if paper.left.has(name) { return :left }
  if not paper.numbers.has(name) { return :no_number }
  if hold is not none {
    return if hold == :paused { :paused } else { :wrong_number }
  }

  call = paper.lists.first_where(it => it.person == name) else return :waiting
  if call.notice == notice { :with_caller(call.caller) } else { :with_other_notice(call.caller) }
}

// `possible` has more than one tree only if several timers were due at once.
fn Evening.check(edit self, possible: [PaperTree]) {
  (shown, delivered) = (@shown(), @delivered())
  fitting = possible.filter(it => expected(it, @notice_ids) == shown and it.explains(delivered))
  @paper = copy (fitting.first() else possible[0])
  expect shown == expected(@paper, @notice_ids)
  if not @paper.explains(delivered) { expect delivered == @paper.letters }
  check_lists(@paper)

  // In one order of the timers, but not another, someone's one mail may have been dropped.
  for name in members {
    if fitting.any(it => it.mailed.has(name)) and fitting.any(it => not it.mailed.has(name)) {
      @paper.mailed.swap_remove(name)
      @paper.possibly_mailed.add(name)
    }
  }

  @paper.letters.clear()
  @paper.possible_letters.clear()
}

// The mail since the last check, apart from the invitations and the notices' own.
fn Evening.delivered(edit self) -> List<Letter> {
  left_out: List<Text> = ["Hut is full", "You're invited to the club's phone tree"]
  @postbox.take_all().filter(it => not left_out.has(it.header("subject"))).map(it => Letter {
    to: members.first_where(name => name.lower_ascii() == reader_of(it)) else reader_of(it),
    subject: it.header("subject"),
    notice: @notice_ids.find_where(id => it.body.contains(id)),
  })
}

// The paper could share a mistake with the server, so this asks whether anyone is harmed.
fn check_lists(paper: PaperTree) {
  for Listing { person, caller, notice } in paper.lists {
    expect paper.lists.count(it => it.person == person) == 1
    expect paper.load(caller) <= 3
    expect paper.part(notice, caller)?.help == :offered and paper.is_unreached(notice, person)
    expect not paper.timers.has(:rest(person, caller))
    expect paper.timers.get(:quiet(caller)) is some(time) and time <= paper.now + 20m
  }

  for notice in paper.open_notices() {
    for person in everyone {
      is_waiting =
        paper.needs_call(notice, person) and not paper.lists.any(it => it.person == person)
      if is_waiting { expect paper.free_callers(notice, person).is_empty() }
    }
  }
}

// ## Time

// Stops at each timer on the way, and ends on a beat that has none.
fn Evening.pass_time(edit self, length: Duration) {
  var end = @paper.now + length
  while @paper.timers.values().min() is some(due) and due <= end {
    wait(due + 2s - Clock.now())
    @paper.now = due
    @check(@paper.after_timers())
    if due == end { end += beat }
  }

  wait(end - Clock.now())
  @paper.now = end
}

// Exactly 15 minutes after a miss, a request's few milliseconds would decide what it's told.
fn is_edge_of_wait(paper: PaperTree) -> Bool {
  paper.sheets.any(
    sheet => sheet.parts.any((_, part) => part.misses.any(it => it.at + 15m == paper.now))
  )
}

fn Evening.suffer_outage(edit self, length: Duration) {
  kill()
  wait(length)
  start([])
  @paper.start_after(length)
  wait(2s)
  @check(@paper.after_timers())
}

// ## Steps

table Step    | weight: Int {
  acknowledge | 16
  call        | 22
  stray_call  | 6
  household   | 10
  flood       | 4
  finish      | 2
  undo        | 6
  ready       | 8
  hand_back   | 2
  pause       | 5
  new_number  | 5
  leave       | 3
  invite      | 5
  post        | 1
  update      | 1
  add_person  | 1
  close       | 1
  outage      | 3
  wait        | 7
}

// Picks one of `likely` three times in four.
fn Evening.favor<T: Copy>(edit self, likely: [T], others: [T]) -> T {
  is_unlikely = likely.is_empty() or @rng.below(4) == 0
  one_of(edit @rng, if is_unlikely { others } else { likely })
}

// Any failure but a refusal fails the test.
fn is_accepted(send: fn() fails calls.CallError) -> Bool {
  send() catch e {
    expect e.kind is :invalid | :forbidden | :not_found | :signed_out
    return false
  }

  true
}

fn Evening.take_step(edit self, steps: [Step]) {
  step = if @paper.open_notices().size < 2 {
    Step.post
  } else {
    one_of(edit @rng, steps.flat_map(it => List.filled(it.weight, it)))
  }

  notice = @favor(@paper.open_notices(), List.filled_by(@paper.sheets.size, i => i))
  stray = Listing {
    notice,
    caller: one_of(edit @rng, members),
    person: one_of(edit @rng, everyone),
  }

  match step {
    :acknowledge => @acknowledge(notice, stray.caller, @rng.below(2) == 0)
    :call => @record_call(@favor(copy @paper.lists, [stray]))
    :stray_call => @record_call(@favor(@paper.given.into_list(), [stray]))
    :household => match @rng.below(4) {
      0 => @move_in()
      1 => @undo_household(@favor(@paper.given.into_list(), [stray]))
      else => @reach_household(@favor(copy @paper.lists, [stray]))
    }
    :flood => @flood(@favor(copy @paper.lists, [stray]))
    :finish => @finish(notice)
    :undo => @undo(stray)
    :ready => {
      name = @favor(members.filter(it => @paper.is_standing_by(it)), members)
      expect is_accepted(() => @trip.ready(name)) == @paper.press_ready(name)
    }
    :hand_back => {
      client = @trip.client(stray.caller)
      expect is_accepted(() => client.send(Server.phoning.hand_back()))
        == @paper.hand_back(stray.caller)
    }
    :pause => @pause(notice)
    :new_number => @change_number(notice)
    :leave => @leave_or_return()
    :invite => @invite(one_of(edit @rng, by_phone))
    :post => @post(updates: none)
    :update => @post(updates: notice)
    :add_person => {
      adding = Server.notices.add_people(@notice_ids[notice], [@trip.id(stray.person)])
      expect is_accepted(() => @trip.lee.send(adding)) == @paper.add_person(notice, stray.person)
    }
    :close => {
      unreached = everyone.filter(name => @paper.is_unreached(notice, name))
      closing = Server.notices.close(@notice_ids[notice], unreached.map(name => @trip.id(name)))
      expect is_accepted(() => @trip.lee.send(closing)) == @paper.close(notice)
    }
    :outage => @suffer_outage(one_of(edit @rng, [0s, 1m, 9m, 25m]))
    :wait => @pass_time(one_of(edit @rng, [4m, 9m, 16m]))
  }
}

fn reply_if(has_reply: Bool) -> ReplyText? {
  if has_reply { "Thanks" } else { none }
}

fn Evening.acknowledge(edit self, notice: Int, name: Text, has_reply: Bool) {
  can_call = @rng.below(6) > 0
  request = Server.board.acknowledge(@notice_ids[notice], can_call, reply_if(has_reply))
  expect is_accepted(() => @trip.client(name).send(request))
    == @paper.acknowledge(name, notice, can_call, has_reply)
}

fn Evening.record_call(edit self, call: Listing) {
  if @rng.below(3) == 0 { @reach(call, @rng.below(2) == 0) } else { @miss(call) }
}

fn Evening.reach(edit self, call: Listing, has_reply: Bool, ticked: [Text] = []) {
  request = Server.phoning.reached(
    @notice_ids[call.notice],
    @trip.id(call.person),
    reply_if(has_reply),
    ticked.map(name => @trip.id(name)),
  )

  unreached = everyone.filter(name => @paper.is_unreached(call.notice, name))
  accepted = is_accepted(() => {
    told = @trip.client(call.caller).send(request).map(it => it.name)
    expect told.sorted()
      == unreached.filter(name => name == call.person or ticked.has(name)).sorted()
  })

  expect accepted == @paper.reach_with(call, has_reply, ticked)
}

// A request can tick anyone, even twice, whatever boxes its form had.
fn Evening.reach_household(edit self, call: Listing) {
  given = everyone.filter(person => @paper.given.has(Listing { ..call, person }))
  var ticked = List<Text>()
  for _ in 0..=@rng.below(2) { ticked.push(@favor(given, everyone)) }
  @reach(call, @rng.below(2) == 0, ticked: ticked)
}

fn Evening.miss(edit self, call: Listing) {
  kind = @favor([MissKind.no_answer, :left_message], [:wrong_number])
  request = Server.phoning.missed(@notice_ids[call.notice], @trip.id(call.person), kind)
  var recorded: MissKind? = none
  _ = is_accepted(() => { recorded = @trip.client(call.caller).send(request) })
  expect recorded == @paper.miss(call, kind)
}

// Someone presses one button again and again, up to about their limit.
fn Evening.flood(edit self, call: Listing) {
  button = @rng.below(4)
  for _ in 0..9 + @rng.below(3) {
    match button {
      0 => @acknowledge(call.notice, call.caller, true)
      1 => @reach(call, true)
      else => @miss(call)
    }

    @paper.settle()
  }
}

// The leader rings round everyone who is left.
fn Evening.finish(edit self, notice: Int) {
  for person in everyone.filter(name => @paper.is_unreached(notice, name)) {
    @reach(Listing { notice, caller: leader, person }, false)
    @paper.settle()
  }
}

fn Evening.undo(edit self, stray: Listing) {
  phoned = everyone.filter(name => @paper.part(stray.notice, name)?.phoned is not none)
  person = @favor(phoned, everyone)
  caller = @favor([@paper.part(stray.notice, person)?.phoned?.by else Text(leader)], members)
  request = Server.corrections.not_reached(@notice_ids[stray.notice], @trip.id(person))
  expect is_accepted(() => @trip.client(caller).send(request))
    == @paper.undo(Listing { ..stray, caller, person })
}

fn Evening.undo_household(edit self, call: Listing) {
  phoned = everyone.filter(person => {
    @paper.part(call.notice, person)?.phoned is not none
      and (call.caller == leader or @paper.given.has(Listing { ..call, person }))
  })

  var others = List<Text>()
  for _ in 0..=@rng.below(3) { others.push(@favor(phoned, everyone)) }
  trip = Trip { ..@trip, notice_id: @notice_ids[call.notice] }
  expect is_accepted(() => trip.undo(call.caller, call.person, others))
    == @paper.undo_with(call, others)
}

// Half the time, this is someone whose calls are on hold.
fn Evening.pick_held(edit self, notice: Int) -> Text {
  held = everyone.filter(name => @paper.part(notice, name)?.hold is not none)
  is_anyone = held.is_empty() or @rng.below(2) == 0
  one_of(edit @rng, if is_anyone { everyone } else { held })
}

fn Evening.pause(edit self, notice: Int) {
  person = @pick_held(notice)
  is_paused = @paper.part(notice, person)?.hold is none or @rng.below(4) == 0
  request = Server.corrections.set_paused(@notice_ids[notice], @trip.id(person), is_paused)
  expect is_accepted(() => @trip.lee.send(request)) == @paper.set_paused(notice, person, is_paused)
}

// The number may also be removed, or saved as it was.
fn Evening.change_number(edit self, notice: Int) {
  person = @pick_held(notice)
  saved = Details { name: named(person), phone: Phone.of(@paper.numbers.get(person) else "") }
  phone = @favor([Phone.of("03 555 0{100 + @rng.below(900)}")], [none, saved.phone])
  change = Edit.of(saved, Details { ..saved, phone })
  by = if members.has(person) and @rng.below(2) == 0 { copy person } else { Text(leader) }
  request = if by == person {
    Server.account.update(change)
  } else {
    Server.people.update(@trip.id(person), change)
  }

  expect is_accepted(() => { _ = @trip.client(by).send(request) })
    == @paper.set_number(by, person, phone.map(it => Text(it)))
}

// Three people, or fewer, take the same number, however each of them writes it.
fn Evening.move_in(edit self) {
  for _ in 0..3 {
    person = one_of(edit @rng, everyone)
    number = one_of(edit @rng, ["03 555 0101", "(03) 555-0101", "+64 3 555 0101"])
    @trip.set_number(person, Phone.of(number))
    expect @paper.set_number(leader, person, number)
    @paper.settle()
  }
}

fn Evening.leave_or_return(edit self) {
  person = @favor(everyone.filter(name => @paper.left.has(name)), everyone[1..])
  is_leaving = not @paper.left.has(person)
  @trip.set_left(person, is_leaving)
  if is_leaving {
    @paper.left.add(person)
  } else {
    @paper.left.swap_remove(person)
    if members.has(person) { @trip.clients[person] = signed_in(person.lower_ascii()) }
  }
}

// Someone who had no address is invited, and may or may not set a password.
fn Evening.invite(edit self, person: Text) {
  since = checkpoint()
  request = Server.people.invite(@trip.id(person), "{person.lower_ascii()}@example.com")
  is_allowed = not @paper.left.has(person) and not @paper.with_password.has(person)
  expect is_accepted(() => @trip.lee.send(request)) == is_allowed
  if is_allowed and @rng.below(3) == 0 {
    anonymous().send(Server.reset.set_password(mailed_code(person, since), "a-password"))
    @paper.with_password.add(person)
  }
}

fn Evening.post(edit self, updates: Int?) {
  needed_by = if @rng.below(2) == 0 { some(@paper.now + 10m * (1 + @rng.below(9))) } else { none }
  can_call = @rng.below(3) == 0
  news = Posting { ..posting("Hut is full"), needed_by, can_call }
  var names = List<Text>()
  for name in everyone {
    if not @paper.left.has(name) and @rng.below(6) > 0 { names.push(name) }
  }

  (request, is_allowed) = match updates {
    some(notice) => (
      Server.notices.post_update(@notice_ids[notice], news),
      @paper.post_update(notice, needed_by, can_call),
    )
    none => (
      Server.notices.post(:chosen(names.map(name => @trip.id(name))), news),
      @paper.post(names, needed_by, can_call),
    )
  }

  expect is_accepted(() => @notice_ids.push(@trip.lee.send(request))) == is_allowed
}

fn play_evening(seed: Int, steps: [Step] = Step.all) {
  play(() => {
    trip = call_off_trip(members[1..], by_phone)
    now = Moment.epoch() + 1ms * Clock.now().ms()  // The server counts whole milliseconds.
    var paper = PaperTree {
      now,
      started_at: now,
      numbers: Map.of(everyone, name => (copy name, Text(phone_of(name)))),
    }

    expect paper.post(everyone, none, false)
    paper.settle()
    notice_ids: List<Text> = [copy trip.notice_id]
    var evening = Evening { notice_ids, trip, paper, postbox: Postbox(), rng: random.new(seed) }
    for _ in 0..100 {
      evening.pass_time(beat)
      while is_edge_of_wait(evening.paper) { evening.pass_time(beat) }
      evening.take_step(steps)
      evening.paper.settle()
      wait(1s)  // for the mail
      evening.check([copy evening.paper])
    }
  })
}

test "the lists follow the rules all evening" with scenarios {
  set_time_limit(5m)
  play_evening(each(1..=12))
}

// Its seed was found before these kinds of step were added, and they would change the play.
test "they do on an evening when ten rests end during one outage" with scenarios {
  set_time_limit(5m)
  play_evening(70, steps: Step.all.filter(it => it is not :household | :invite))
}

// `stet test --for 5m` tries new ones.
test "they do on any other evening too" (seed: u32) with scenarios {
  set_time_limit(5m)
  play_evening(seed)
}
