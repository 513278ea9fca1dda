// The phone tree as a leader might keep it on paper, by the rules in NOTES.md. It calls none of the
// server's code. People go by name and notices by number. Each method that records something
// returns whether that's allowed.
import ./state { Help, Hold, MissKind }

pub const leader = "Lee"
pub const members: List<Text> = ["Lee", "Ann", "Bo", "Cy", "Di"]
pub const by_phone: List<Text> = ["Pat", "Quin", "Rua", "Sam", "Tui", "Uma"]
pub const everyone: List<Text> = members + by_phone

pub data Event { by: Text, at: Moment }
pub data MissedCall { by: Text, at: Moment, kind: MissKind, is_on_old_number: Bool = false }

pub data Part {
  acknowledged_at: Moment? = none,
  phoned: Event? = none,
  misses: List<MissedCall> = [],
  hold: Hold? = none,
  help: Help = :not_offered,
}

pub data Sheet { parts: Map<Text, Part>, needed_by: Moment?, is_open: Bool = true }
pub data Listing { notice: Int, caller: Text, person: Text }

pub type Timer =
  | rest(person: Text, caller: Text)
  | quiet(caller: Text)
  | checked_in(caller: Text)
  | spell(notice: Int)
  | deadline(notice: Int)

pub data Letter { to: Text, subject: Text, notice: Int? = none }

pub data PaperTree {
  now: Moment,
  started_at: Moment,
  numbers: Map<Text, Text>,
  left: Set<Text> = Set(),
  with_password: Set<Text> = Set.of(members),
  sheets: List<Sheet> = [],
  lists: List<Listing> = [],
  given: Set<Listing> = Set(),
  given_since_change: Set<Listing> = Set(),  // since the person's number last changed
  replies: List<Listing> = [],               // Each one's `caller` is whoever wrote it.
  last_missed: Map<Text, Text> = Map(),
  timers: Map<Timer, Moment> = Map(),

  // The mail that's due. One that soon stopped being true may have gone first, or been dropped.
  letters: List<Letter> = [],
  possible_letters: List<Letter> = [],
  mailed: Set<Text> = Set(),  // since they last checked in
  possibly_mailed: Set<Text> = Set(),
  spells: Map<Int, Text> = Map(),  // by notice, the subject of the mail that it's heading for
  announced: Set<Int> = Set(),     // The leader's latest word of these is that everyone has heard.
}

pub fn PaperTree.part(self, notice: Int, name: Text) -> Part? {
  copy @sheets[notice].parts.get(name)
}

pub fn PaperTree.is_unreached(self, notice: Int, name: Text) -> Bool {
  @part(notice, name) is some(part) and part.acknowledged_at is none and part.phoned is none
}

pub fn PaperTree.open_notices(self) -> List<Int> {
  List.filled_by(@sheets.size, i => i).filter(i => @sheets[i].is_open)
}

// ## Sharing out the calls

pub fn PaperTree.load(self, caller: Text) -> Int { @lists.count(it => it.caller == caller) }

pub fn PaperTree.needs_call(self, notice: Int, person: Text) -> Bool {
  @sheets[notice].is_open
    and @is_unreached(notice, person)
    and @part(notice, person)?.hold is none
    and @numbers.has(person)
    and not @left.has(person)
}

pub fn PaperTree.is_willing(self, notice: Int, caller: Text, person: Text) -> Bool {
  @part(notice, caller)?.help == :offered
    and not @left.has(caller)
    and not @timers.has(:rest(person, caller))
}

pub fn PaperTree.free_callers(self, notice: Int, person: Text) -> List<Text> {
  members.filter(caller => {
    @is_willing(notice, caller, person) and @load(caller) < 3 and not @is_standing_by(caller)
  })
}

pub fn PaperTree.is_standing_by(self, caller: Text) -> Bool {
  @open_notices().any(notice => @part(notice, caller)?.help == :offered)
    and not @left.has(caller)
    and @load(caller) == 0
    and not @timers.has(:checked_in(caller))
}

pub fn PaperTree.share_out(edit self) {
  @lists = @lists.filter(
    it => @needs_call(it.notice, it.person) and @is_willing(it.notice, it.caller, it.person)
  )
  for (notice, person) in @queue() {
    if @lists.any(it => it.person == person) { continue }
    free = @free_callers(notice, person)
    missers = (@part(notice, person)?.misses else []).map(miss => miss.by)
    missed_by = @last_missed.get(person) else (missers.last() else "")
    others = free.filter(caller => caller != missed_by)
    choices = if others.is_empty() { free } else { others }
    caller = choices.min_by(name => (@load(name), @given_count(notice, name))) else continue
    expect free.size == 1 or not @is_straight_back(Listing { notice, caller, person })
    @lists.push(Listing { notice, caller, person })
    @given.add(Listing { notice, caller, person })
    @given_since_change.add(Listing { notice, caller, person })
  }

  for caller in members {
    if @load(caller) == 0 {
      @timers.swap_remove(:quiet(caller))
    } else if not @timers.has(:quiet(caller)) {
      @timers[:quiet(caller)] = @now + 20m
    }
  }
}

// This tries the button on a copy.
pub fn PaperTree.is_wanted(self, caller: Text) -> Bool {
  if not @is_standing_by(caller) { return false }
  var trial = copy self
  trial.check_in(caller)
  trial.share_out()
  trial.load(caller) > 0
}

// The harm, read from the record alone: the last call that they missed was this very one.
fn PaperTree.is_straight_back(self, call: Listing) -> Bool {
  parts = @sheets.filter_map(sheet => copy sheet.parts.get(call.person))
  misses = parts.flat_map(it => it.misses)
  latest = misses.max_by(it => it.at) else return false
  latest.by == call.caller and (@part(call.notice, call.person)?.misses else []).has(latest)
}

fn PaperTree.given_count(self, notice: Int, caller: Text) -> Int {
  everyone.count(person => @given.has(Listing { notice, caller, person }))
}

fn PaperTree.queue(self) -> List<(Int, Text)> {
  var queue = @open_notices().flat_map(notice => everyone.map(person => (notice, copy person)))
  queue.retain(((notice, person)) => @needs_call(notice, person))

  // A sort keeps ties in order, so the last of these counts the most.
  queue.sort_by(((_, person)) => @with_password.has(person))
  queue.sort_by(((notice, _)) => @sheets[notice].needed_by else (@now + 9_000h))
  queue.sort_by(((notice, person)) => @part(notice, person)?.misses.size else 0)
  queue
}

// Every way that things could stand once the timers that are due have run. The earliest go first,
// and ties in whatever order. A check-in that ends on this very beat may do so before any of them.
pub fn PaperTree.after_timers(self) -> List<PaperTree> {
  earliest = min(@timers.values().min() else @now, @now)
  due = @timers.keys().filter(timer => {
    @timers.get(timer) == earliest or (timer is :checked_in(_) and @timers.get(timer) == @now)
  })

  if due.is_empty() { return [copy self] }
  due.flat_map(timer => {
    var next = copy self
    next.timers.swap_remove(timer)
    if timer is :quiet(caller) {
      expect @now - @started_at >= 20m  // The harm: they had no chance to record anything.
      next.stop(caller, :went_quiet)
    }

    if timer is :spell(notice) { next.report_spell(notice) }
    if timer is :deadline(notice) { next.report_deadline(notice) }
    next.settle()
    next.after_timers()
  })
}

// The server has been down, and the rests and the check-ins have gone by the clock.
pub fn PaperTree.start_after(edit self, outage: Duration) {
  @now += outage
  @started_at = @now
  for caller in members {
    if @load(caller) > 0 { @timers[:quiet(caller)] = @now + 20m }
    if @timers.get(:checked_in(caller)) is some(end) and end < @now {
      @timers.swap_remove(:checked_in(caller))
    }
  }
}

// ## Mail

// What follows every change.
pub fn PaperTree.settle(edit self) {
  @share_out()
  for caller in members {
    request = Letter { to: caller, subject: "Can you make a call?" }
    if not @is_wanted(caller) {
      @doubt(request)
    } else if @mailed.add(caller) {
      if @possibly_mailed.has(caller) {
        @possible_letters.push(request)
      } else {
        @letters.push(request)
      }
    }
  }

  for notice in 0..@sheets.size { @follow(notice) }
}

fn PaperTree.doubt(edit self, letter: Letter) {
  if @letters.find(letter) is some(at) { @possible_letters.push(@letters.remove(at)) }
}

fn PaperTree.has_unreached(self, notice: Int) -> Bool {
  @sheets[notice].is_open and everyone.any(name => @is_unreached(notice, name))
}

fn PaperTree.spell_of(self, notice: Int) -> Text {
  if not @sheets[notice].is_open { return "" }
  if not @has_unreached(notice) { return "Everyone has heard" }
  counted = everyone.filter(name => {
    @is_unreached(notice, name) and @part(notice, name)?.hold != :paused and not @left.has(name)
  })

  if counted.is_empty() or @lists.any(it => counted.has(it.person)) {
    ""
  } else {
    "Calls have stopped"
  }
}

fn PaperTree.follow(edit self, notice: Int) {
  if @has_unreached(notice) and @announced.swap_remove(notice) {
    @letters.push(Letter { to: leader, subject: "Not everyone has heard", notice })
  }

  (was, subject) = (copy (@spells.get(notice) else ""), @spell_of(notice))
  if subject == was { return }
  if @timers.swap_remove(:spell(notice)) is some(due) and due <= @now { @report_spell(notice) }
  @doubt(Letter { to: leader, subject: was, notice })
  @spells[notice] = subject
  if subject == "Everyone has heard" { @timers[:spell(notice)] = @now + 2m }
  if subject == "Calls have stopped" { @timers[:spell(notice)] = @now + 20m }
}

fn PaperTree.report_spell(edit self, notice: Int) {
  subject = copy (@spells.get(notice) else panic("it has a timer"))
  if subject == "Everyone has heard" { @announced.add(notice) }
  @letters.push(Letter { to: leader, subject, notice })
}

fn PaperTree.report_deadline(edit self, notice: Int) {
  if @has_unreached(notice) {
    @letters.push(Letter { to: leader, subject: "Overdue", notice })
  }
}

pub fn PaperTree.explains(self, delivered: [Letter]) -> Bool {
  (@letters + delivered).all(letter => {
    extra = delivered.count(it => it == letter) - @letters.count(it => it == letter)
    0 <= extra <= @possible_letters.count(it => it == letter)
  })
}

// ## What members and callers record

pub fn PaperTree.acknowledge(
  edit self,
  name: Text,
  notice: Int,
  can_call: Bool,
  has_reply: Bool,
) -> Bool {
  var part = @part(notice, name) else return false
  if @left.has(name) or not @sheets[notice].is_open { return false }
  if has_reply and not @add_reply(Listing { notice, caller: name, person: name }) { return false }
  if part.acknowledged_at is none { part.acknowledged_at = @now }
  if can_call {
    part.help = :offered
    @check_in(name)
  }

  @sheets[notice].parts[name] = part
  @forget_misses(name)
  true
}

fn PaperTree.add_reply(edit self, reply: Listing) -> Bool {
  if reply.caller != leader and @replies.count(it => it == reply) >= 10 { return false }
  @replies.push(reply)
  true
}

fn PaperTree.check_in(edit self, caller: Text) {
  @timers[:checked_in(caller)] = @now + 10m
  @mailed.swap_remove(caller)
  @possibly_mailed.swap_remove(caller)
}

pub fn PaperTree.press_ready(edit self, caller: Text) -> Bool {
  if @left.has(caller) { return false }
  @check_in(caller)
  true
}

pub fn PaperTree.hand_back(edit self, caller: Text) -> Bool {
  if @left.has(caller) { return false }
  @stop(caller, :handed_back)
  true
}

fn PaperTree.stop(edit self, caller: Text, why: Help) {
  for edit sheet in @sheets {
    if sheet.is_open and edit sheet.parts.get(caller) is some(part) and part.help is :offered {
      part.help = why
    }
  }
}

fn PaperTree.may_record(self, call: Listing) -> Bool {
  @sheets[call.notice].is_open
    and not @left.has(call.caller)
    and @part(call.notice, call.caller)?.acknowledged_at is not none
    and (call.caller == leader or @given.has(call))
}

pub fn PaperTree.reach(edit self, call: Listing, has_reply: Bool) -> Bool {
  var part = @part(call.notice, call.person) else return false
  if not @may_record(call) or (has_reply and not @add_reply(call)) { return false }
  if @is_unreached(call.notice, call.person) { part.phoned = Event { by: call.caller, at: @now } }
  @sheets[call.notice].parts[call.person] = part
  @forget_misses(call.person)
  @timers.swap_remove(:quiet(call.caller))
  @check_in(call.caller)
  true
}

// Whom a caller's form for this person offers to tick.
pub fn PaperTree.boxes(self, call: Listing) -> List<Text> {
  dialled = @dialled(call) else return []
  everyone.filter(
    person => person != call.person and @dialled(Listing { ..call, person }) == dialled
  )
}

// The keys that reach someone who is unreached, if the caller has the call and knows them.
fn PaperTree.dialled(self, call: Listing) -> Text? {
  is_listed = @lists.any(it => it.caller == call.caller and it.person == call.person)
  is_known = @given_since_change.has(call) or (is_listed and @given.has(call))
  if not @is_unreached(call.notice, call.person) { return none }
  if call.caller != leader and not is_known { return none }
  var keys = (try @numbers.get(call.person)).replace("+64", "0")
  for mark in [" ", "(", ")", "-"] { keys = keys.replace(mark, "") }
  keys
}

// A household is recorded one at a time, on a copy that's kept only if each of them is allowed.
pub fn PaperTree.reach_with(edit self, call: Listing, has_reply: Bool, ticked: [Text]) -> Bool {
  var trial = copy self
  if not trial.reach(call, has_reply) { return false }
  for person in ticked {
    if not trial.reach(Listing { ..call, person }, false) { return false }
  }

  self = trial
  true
}

// Returns what it's recorded as, if it's allowed.
pub fn PaperTree.miss(edit self, call: Listing, kind: MissKind) -> MissKind? {
  var part = try @part(call.notice, call.person)
  if not @may_record(call) or not @is_unreached(call.notice, call.person) { return none }
  own = part.misses.filter(it => it.by == call.caller)
  if call.caller != leader and own.size >= 10 and @now - own[own.size - 1].at < 15m { return none }
  is_doubtful = kind is :wrong_number and @given.has(call) and not @given_since_change.has(call)
  miss = MissedCall { by: call.caller, at: @now, kind: if is_doubtful { :no_answer } else { kind } }
  part.misses.push(miss)
  if miss.kind is :wrong_number and part.hold != :paused { part.hold = :wrong_number }
  @sheets[call.notice].parts[call.person] = part
  @count_miss(call.person, miss)
  @timers.swap_remove(:quiet(call.caller))
  @check_in(call.caller)
  miss.kind
}

pub fn PaperTree.undo(edit self, call: Listing) -> Bool {
  Listing { notice, caller, person } = call
  var part = @part(notice, person) else return false
  if @left.has(caller) or not @sheets[notice].is_open or part.acknowledged_at is not none {
    return false
  }

  if caller != leader and part.phoned?.by != caller { return false }
  if part.phoned.take() is none { return true }
  @sheets[notice].parts[person] = part

  parts = @sheets.filter_map(sheet => copy sheet.parts.get(person))
  for miss in parts.flat_map(it => it.misses).sorted_by(it => it.at) {
    has_heard_since = parts.any(
      it => (it.acknowledged_at else miss.at) > miss.at or (it.phoned?.at else miss.at) > miss.at
    )
    if not has_heard_since and not miss.is_on_old_number { @count_miss(person, miss) }
  }

  true
}

// Each is undone if it could be alone, and it's allowed if any of them is. It can't name a
// stranger.
pub fn PaperTree.undo_with(edit self, call: Listing, others: [Text]) -> Bool {
  for person in others {
    if @part(call.notice, person) is none { return false }
    if call.caller != leader and not @given.has(Listing { ..call, person }) { return false }
  }

  var is_allowed = @undo(call)
  for person in others {
    was_unreached = @is_unreached(call.notice, person)
    if @undo(Listing { ..call, person }) and not was_unreached { is_allowed = true }
  }

  is_allowed
}

fn PaperTree.count_miss(edit self, person: Text, miss: MissedCall) {
  @last_missed[person] = miss.by
  if @now < miss.at + 15m { @timers[:rest(person, miss.by)] = miss.at + 15m }
}

fn PaperTree.forget_misses(edit self, person: Text) {
  @last_missed.swap_remove(person)
  for caller in members { @timers.swap_remove(:rest(person, caller)) }
}

pub fn PaperTree.set_number(edit self, by: Text, person: Text, number: Text?) -> Bool {
  if @left.has(by) { return false }
  if @numbers.get(person) == number { return true }
  if number is some(it) { @numbers[person] = it } else { @numbers.swap_remove(person) }
  @given_since_change = Set.of(@given_since_change.into_list().filter(it => it.person != person))
  @forget_misses(person)
  for edit sheet in @sheets {
    if edit sheet.parts.get(person) is some(part) {
      for edit miss in part.misses { miss.is_on_old_number = true }
      if sheet.is_open and part.hold == :wrong_number { part.hold = none }
    }
  }

  true
}

// ## What the leader does

pub fn PaperTree.set_paused(edit self, notice: Int, person: Text, is_paused: Bool) -> Bool {
  var part = @part(notice, person) else return false
  if not @sheets[notice].is_open { return false }
  part.hold = if is_paused { some(:paused) } else { none }
  @sheets[notice].parts[person] = part
  true
}

pub fn PaperTree.post(edit self, names: [Text], needed_by: Moment?, can_call: Bool) -> Bool {
  if names.any(name => @left.has(name)) or names.all(name => name == leader) { return false }
  var parts = Map.of(names, name => (copy name, Part {}))
  parts[leader] = Part {
    acknowledged_at: @now,
    help: if can_call { :offered } else { :not_offered },
  }

  if can_call { @check_in(leader) }
  if needed_by is some(time) { @timers[:deadline(@sheets.size)] = time }
  @sheets.push(Sheet { parts, needed_by })
  true
}

pub fn PaperTree.post_update(edit self, notice: Int, needed_by: Moment?, can_call: Bool) -> Bool {
  names = @sheets[notice].parts.keys().filter(name => not @left.has(name))
  @sheets[notice].is_open and @post(names, needed_by, can_call) and @close(notice)
}

pub fn PaperTree.add_person(edit self, notice: Int, person: Text) -> Bool {
  if @left.has(person) or not @sheets[notice].is_open { return false }
  if @part(notice, person) is none { @sheets[notice].parts[person] = Part {} }
  true
}

pub fn PaperTree.close(edit self, notice: Int) -> Bool {
  replace(edit @sheets[notice].is_open, false)
}
