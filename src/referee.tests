// Checks the promises against a FakeProcess's log of a whole run. It keeps its own records, as
// README.md and NOTES.md describe them, and uses none of the program's code.
import ./cpus { CpuSet }
import ./scheduler { Counters, Sample, ThreadId }
import ./simulated { MaskChange, Scan }
import ./tuner { Event }
import ./verdict { Queueing, Shortfall }

// What the user asked for. A rule lists whole names.
pub data Terms {
  allowed: CpuSet,
  apart: List<List<Text>>,
  together: List<List<Text>>,
  protect: List<Text>,
  ignore: List<Text>,
  settle: Duration,
  window: Duration,
}

// Of the time since the scan before.
data Shares { running: Int = 0, queued: Int = 0 }

data Record {
  name: Text,
  mask: CpuSet,
  original: CpuSet,
  given: CpuSet,  // by corefit, or by the thread's creator
  counters: Counters = Counters { running: 0, queued: 0 },
  is_ignored: Bool = false,
  is_runnable: Bool = false,
  shares: Shares = Shares {},
  moved_at: MonotonicTime? = none,
  before_trial: CpuSet? = none,
}

data Trial { began: MonotonicTime, queueing: Int, records: Map<ThreadId, Record> }

pub type Referee {
  terms: Terms,
  now: MonotonicTime,
  records: Map<ThreadId, Record> = Map(),
  sightings: List<(MonotonicTime, Record)> = [],
  taken_back_at: MonotonicTime? = none,
  // those that keep a pin, as they started too long after that
  pub late_heirs: List<ThreadId> = [],
  is_placed: Bool = false,  // whether a placement was kept, and hasn't been given up
  queueing: Int = 0,        // since the scan before
  ran: Size = 0,
  exited_running: Int = 0,  // since the scan before
  trial: Trial? = none,
  slowed_in_lull: List<ThreadId> = [],  // in the last trial, if only a lull undid it
  is_in_force: Bool = false,  // whether there's a kept placement that nothing has disturbed
  broken_since: MonotonicTime? = none,
  has_warned: Bool = false,
  has_blamed_exits: Bool = false,
}

pub fn Referee.new(terms: Terms, start: MonotonicTime) -> Referee { Referee { terms, now: start } }

fn Terms.ignores(self, name: Str) -> Bool {
  @ignore.has(name) and (@apart + @together + [@protect]).all(names => not names.has(name))
}

fn heeded(take records: Map<ThreadId, Record>) -> Map<ThreadId, Record> {
  records.retain((_, record) => not record.is_ignored)
  records
}

fn Terms.allow(self, records: [Record]) -> Bool {
  records.all(record => record.mask.members is [cpu] and @allowed.members.has(cpu))
    and @apart.all(names => {
      masks = records.filter(record => names.has(record.name)).map(record => record.mask)
      Set.of(masks).size == masks.size
    })
    and @together.all(names => {
      Set.of(records.filter(record => names.has(record.name)).map(record => record.mask)).size <= 1
    })
}

fn Referee.is_lawful(self) -> Bool { @terms.allow(heeded(@records).values()) }

fn Referee.has_settled(self, record: Record) -> Bool {
  moved_at = record.moved_at else return true
  @now - moved_at >= @terms.settle
}

fn Referee.holds_pins(self) -> Bool {
  @records.any(
    (_, each) => each.moved_at is not none
      and each.given == each.mask
      and each.mask != each.original
  )
}

fn Referee.inherited_original(edit self, sample: Sample) -> CpuSet {
  traced = @traced_original(sample)
  if @taken_back_at is some(time) and sample.started_at is some(start) and start - time > 2s {
    if traced != sample.mask { @late_heirs.push(sample.id) }
    return sample.mask
  }

  traced
}

fn Referee.traced_original(self, sample: Sample) -> CpuSet {
  alike = @sightings.map(((_, record)) => record).filter(record => record.mask == sample.mask)
  namesakes = alike.filter(record => record.name == sample.name)
  creators = if namesakes.is_empty() { alike } else { namesakes }
  originals =
    creators.map(record => if record.given == record.mask { record.original } else { record.mask })
  CpuSet.from_list(originals.flat_map(original => original.members)) else sample.mask
}

// The counters can jump either way at an exec, but a thread can't use more time than has passed.
fn shares_since(record: Record, sample: Sample, elapsed: Duration) -> Shares {
  if elapsed == 0s { return Shares {} }
  (before, after) = (record.counters, sample.counters)
  if record.is_runnable and sample.is_runnable and before == after {
    return Shares { queued: 10_000 }
  }

  running = ((after.running - before.running) * 10_000 / elapsed.micros()).clamp(0, 10_000)
  queued = (after.queued - before.queued) * 10_000 / elapsed.micros()
  Shares { running, queued: queued.clamp(0, 10_000 - running) }
}

fn Referee.observe(edit self, scan: Scan) {
  elapsed = scan.at - @now
  expect elapsed <= @terms.window
  @now = scan.at
  for _, record in @records { @sightings.push((scan.at, record)) }
  if @holds_pins() { @taken_back_at = none }

  var records = Map<ThreadId, Record>()
  survivors = scan.seen.count(sample => @records.has(sample.id))
  @queueing = 0
  var exited = scan.ran - replace(edit @ran, scan.ran)
  for sample in scan.seen {
    record = @records.get(sample.id) else Record {
      name: "",
      mask: sample.mask,
      original: @inherited_original(sample),
      given: sample.mask,
    }

    shares = shares_since(record, sample, elapsed)
    exited -= max(sample.counters.running - record.counters.running, 0)
    is_ignored = @terms.ignores(sample.name)
    if not is_ignored { @queueing += shares.queued }

    has_chosen = is_ignored and sample.mask != record.mask
    is_owed = record.mask != record.original and not (has_chosen and record.moved_at is none)
    may_be_exec = survivors == 1 and sample.mask != record.mask
    own = if may_be_exec { @inherited_original(sample) } else { sample.mask }
    records[sample.id] = Record {
      ..record,
      name: sample.name,
      mask: sample.mask,
      original: if is_owed { record.original } else { own },
      given: if own != sample.mask { sample.mask } else { record.given },
      before_trial: if has_chosen { none } else { record.before_trial },
      is_ignored,
      counters: sample.counters,
      is_runnable: sample.is_runnable,
      shares,
    }
  }

  @records = records
  @exited_running = if elapsed == 0s { 0 } else { exited * 10_000 / elapsed.micros() }
  @sightings.retain(((seen_at, _)) => scan.at - seen_at <= 1s)
  for _, record in @records { @sightings.push((scan.at, record)) }
  if @holds_pins() { @taken_back_at = none }
  if @trial is none and not @is_lawful() { @is_in_force = false }
}

// Rule 3: a thread that's settling only moves to undo the trial that it's in.
fn Referee.follow(edit self, changes: [MaskChange], event: Event) {
  for change in changes {
    record = copy @records.get(change.thread) else panic("an unknown thread was moved")
    goes_back = record.before_trial is some(earlier)
      and (change.to == earlier or change.to == record.original)
    expect @has_settled(record) or (event is :undone(_, _, _, _) and goes_back)

    // Rule 7: an ignored thread is only moved by an undo, and then to its original.
    if record.is_ignored {
      expect event is :undone(_, _, _, _) and goes_back and change.to == record.original
    }

    @records[change.thread] = Record {
      ..record,
      mask: change.to,
      given: change.to,
      moved_at: change.at,
      before_trial: if event is :tried(_, _) { change.from } else { record.before_trial },
    }
  }
}

fn Referee.are_originals(self, changes: [MaskChange]) -> Bool {
  changes.all(change => @records.get(change.thread)?.original == change.to)
}

fn fell_by_a_tenth(before: Int, after: Int) -> Bool { after < before and after * 10 <= before * 9 }

// What a thread queued before the trial and after it, and how much of any fall earns no credit.
data Outcome {
  id: ThreadId,
  name: Text,
  is_protected: Bool,
  has_slowed: Bool,
  before: Int,
  after: Int,
  unearned: Int,
}

fn Referee.outcomes(self, trial: Trial) -> List<Outcome> {
  (earlier, later) = (heeded(trial.records), heeded(@records))
  Set.of(earlier.keys() + later.keys()).keys().map(id => {
    (was, now) = (earlier.get(id), later.get(id))
    (before, after) = (was?.shares else Shares {}, now?.shares else Shares {})
    has_slowed = now is not none and after.running * 2 < before.running
    is_quiet = now is none or (has_slowed and not @slowed_in_lull.has(id))
    Outcome {
      id,
      has_slowed,
      name: now?.name else "",
      is_protected: @terms.protect.any(name => was?.name == name or now?.name == name),
      before: before.queued,
      after: after.queued,
      unearned: if is_quiet { max(before.queued - after.queued, 0) } else { 0 },
    }
  })
}

// The protected threads that queued over 2 points more, with the one to blame first.
fn victims(outcomes: [Outcome]) -> List<Outcome> {
  outcomes
    .filter(each => each.is_protected and each.after - each.before > 200)
    .sorted_by(each => (each.before - each.after, each.id.tid))
}

fn has_earned_keeping(outcomes: [Outcome]) -> Bool {
  protected = outcomes.filter(each => each.is_protected)
  (before, after) =
    (protected.sum(each => each.before - each.unearned), protected.sum(each => each.after))
  if fell_by_a_tenth(before, after) and before - after >= 100 { return true }
  victims(outcomes).is_empty()
    and fell_by_a_tenth(
      outcomes.sum(each => each.before - each.unearned),
      outcomes.sum(each => each.after),
    )
}

fn expected_shortfall(outcomes: [Outcome]) -> Shortfall? {
  if has_earned_keeping(outcomes) { return none }
  if victims(outcomes).first() is some(worst) { return :queued_more(worst.id.tid, worst.name) }
  as_measured = outcomes.map(each => Outcome { ..each, unearned: 0 })
  if has_earned_keeping(as_measured) { :lull } else { :too_little_gain }
}

// Rule 4: a trial is kept, and so has no shortfall, just if it has earned that.
fn Referee.close_trial(edit self, before: Queueing, after: Queueing, shortfall: Shortfall?) {
  trial = @trial.take() else panic("no trial was open")
  outcomes = @outcomes(trial)
  protected = outcomes.filter(each => each.is_protected)
  expect (before.total, after.total) == (trial.queueing, @queueing)
  expect before.protected == protected.sum(each => each.before)
  expect after.protected == protected.sum(each => each.after)
  expect shortfall
    == if @exited_running > 2000 { :exits(@exited_running) } else { expected_shortfall(outcomes) }
  @slowed_in_lull =
    outcomes.filter(each => shortfall is some(:lull) and each.has_slowed).map(each => each.id)
  for _, edit record in @records { record.before_trial = none }
}

// Rules 1 and 2: any change but a return to the originals ends in a lawful placement.
fn Referee.check_event(edit self, event: Event, changes: [MaskChange]) {
  earlier = heeded(@records).values().map(record => {
    Record { ..record, mask: record.before_trial else record.mask }
  })

  @follow(changes, event)
  match event {
    :tried(before, _) => {
      expect @trial is none and @is_lawful()
      expect before.total == @queueing and @queueing >= 100  // Rule 7.
      expect @exited_running <= 2000                         // Rule 9.
      @has_blamed_exits = false
      @trial = Trial { began: @now, queueing: @queueing, records: @records }
    }
    :kept(before, after) => {
      @close_trial(before, after, shortfall: none)
      @is_in_force = @is_lawful()
      @is_placed = true
    }
    :undone(before, after, shortfall, _) => {
      expect @is_lawful() or @are_originals(changes)
      expect @records.all((_, record) => {
        record.before_trial is none
          or record.mask == record.before_trial
          or record.mask == record.original
      })

      @is_placed = @is_placed
        and @is_lawful()
        and heeded(@records)
          .all((_, record) => (record.before_trial else record.mask) == record.mask)
      @is_in_force = @is_in_force and @terms.allow(earlier)
      if @is_in_force {
        expect heeded(@records).values().map(record => record.mask)
          == earlier.map(record => record.mask)
      }

      @close_trial(before, after, shortfall)
    }
    :repaired(_) => {
      expect not @is_in_force and @is_lawful()
      @is_in_force = true
    }
    :released(_) => { expect not @is_in_force and @are_originals(changes) }
    :blocked(:obstacle(obstacle)) => {
      expect not @is_in_force
      if obstacle is not :fixed_threads { @is_placed = false }
    }
    :blocked(:exits(running)) => {
      expect running == @exited_running and running > 2000 and not @has_blamed_exits
      @has_blamed_exits = true
    }
    :warning(_) => {
      expect not @has_warned
      @has_warned = true
    }
  }
}

// A rule is broken while corefit holds any thread and the placement isn't lawful. That may only
// last while a trial is being measured or a thread is settling.
fn Referee.check_deadlines(edit self, could_repair: Bool) {
  // A trial that seems to have helped gets one more window if a thread is still waiting.
  var is_extended = false
  if @trial is some(trial) and @now - trial.began > @terms.window / 10 {
    expect @now - trial.began == @terms.window + @terms.window / 10
    expect has_earned_keeping(@outcomes(trial))
      and @exited_running <= 2000
      and heeded(@records).any((_, each) => each.is_runnable)
    is_extended = true
  }

  if @is_lawful() or heeded(@records).all((_, record) => record.mask == record.original) {
    @broken_since = none
    return
  }

  since = @broken_since else @now
  @broken_since = if is_extended { since + @terms.window } else { since }
  expect not could_repair
  expect @now - since <= max(@terms.settle, @terms.window) + @terms.window / 10
}

// Checks one scan of the tuning, and the events that came of it.
pub fn Referee.check_round(edit self, scan: Scan, events: [Event]) {
  ends_window = scan.at - @now == @terms.window

  // The harm: a trial is started or kept on a window whose queueing is largely unknown. An exec
  // gives one thread another's counters, so nobody can tell what exited then.
  if events.any(event => event is :tried(_, _) | :kept(_, _)) and not scan.unseen.has_exec {
    expect scan.unseen.ran_and_exited * 10_000 / (scan.at - @now).micros() <= 2000
  }

  @observe(scan)
  could_repair =
    ends_window and @trial is none and heeded(@records).all((_, each) => @has_settled(each))

  // Each change that the system saw was reported, and no others.
  var done = 0
  for event in events {
    moves = match event {
      :tried(_, moves) | :undone(_, _, _, moves) | :repaired(moves) | :released(moves) => moves
      :kept(_, _) | :blocked(_) | :warning(_) => []
    }

    changes = scan.changes[done..].first_items(moves.size)
    expect changes.map(change => (change.thread, change.from, change.to))
      == moves.map(move => (move.thread, move.from, move.to))
    @check_event(event, changes)
    done += moves.size
  }

  expect done == scan.changes.size
  if ends_window and @trial is none and not @is_placed and not @holds_pins() {
    @taken_back_at = @taken_back_at else scan.at
  }

  @check_deadlines(could_repair)
}

// Rule 5: returns the masks that are owed to the threads, given the first scan of the restore.
pub fn Referee.originals(edit self, scan: Scan) -> List<CpuSet> {
  @observe(scan)
  @records.values().map(record => record.original)
}
