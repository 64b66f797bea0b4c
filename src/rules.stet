// The user's rules, and the test of whether a placement obeys them. A placement gives a processor
// for each thread of a list, in the same order.
import ./cpus { Cpu, CpuSet }
import ./scheduler { Tid }
import ./thread { Thread }

// Linux cuts a thread's name to this size, so a longer one could never match.
const max_name_bytes = 15

pub type Selector = id(Tid) | name(Text) | prefix(Text)

fn read_selector(text: Str) -> Selector? {
  if text.is_empty() { return none }
  if text.bytes.all(byte => byte.is_digit()) { return :id(try Tid.of(try text.to_int())) }
  name = text.trim_suffix("*")
  if name.size > max_name_bytes or name.has('*') { return none }
  if name.size < text.size { :prefix(name) } else { :name(name) }
}

pub Selector is Shown {
  fn text(self) -> Text {
    match self {
      :id(tid) => "{tid}"
      :name(name) => name
      :prefix(prefix) => "{prefix}*"
    }
  }
}

pub fn Selector.matches(self, thread: Thread) -> Bool {
  match self {
    :id(tid) => thread.id.tid == tid
    :name(name) => thread.name == name
    :prefix(prefix) => thread.name.starts_with(prefix)
  }
}

// A rule covers each thread that any of its selectors matches.
pub data Rule { selectors: List<Selector> }

pub Rule is FromText {
  misfit = "must list thread ids, names of up to 15 bytes or prefixes, as in 412,imu,track-*"

  fn read(text: Str) -> Rule? {
    var selectors = List<Selector>()
    for item in text.split(',') { selectors.push(try read_selector(item)) }
    Rule { selectors }
  }
}

pub Rule is Shown {
  fn text(self) -> Text { @selectors.map(selector => "{selector}").join(",") }
}

pub fn Rule.covers(self, thread: Thread) -> Bool {
  @selectors.any(selector => selector.matches(thread))
}

pub data Rules {
  allowed: CpuSet,
  apart: List<Rule> = [],
  together: List<Rule> = [],
  protect: List<Rule> = [],  // these guide the planner and the verdict, but forbid no placement
  ignore: List<Rule> = [],
}

pub fn Rules.protects(self, thread: Thread) -> Bool { @protect.any(rule => rule.covers(thread)) }

// Whether an --ignore lists *.
pub fn Rules.ignores_all(self) -> Bool { @ignore.any(rule => rule.selectors.has(:prefix(""))) }

// Says which threads are ignored. Any other rule that covers a thread outranks an --ignore.
pub data Exclusion { ignore: List<Rule> = [], unless: List<Rule> = [] }

pub fn Rules.exclusion(self) -> Exclusion {
  claim every thread: Thread {
    result.covers(thread)
      == ((any rule in @ignore { rule.covers(thread) })
        and (every rule in @apart { not rule.covers(thread) })
        and (every rule in @together { not rule.covers(thread) })
        and not @protects(thread))
  }

  Exclusion { ignore: @ignore, unless: @apart + @together + @protect }
}

pub fn Exclusion.covers(self, thread: Thread) -> Bool {
  @ignore.any(rule => rule.covers(thread)) and not @unless.any(rule => rule.covers(thread))
}

pub spec fn all_differ(rule: Rule, threads: [Thread], placement: [Cpu]) -> Bool {
  threads.size == placement.size and every i in 0..threads.size {
    every j in 0..i {
      if rule.covers(threads[i]) and rule.covers(threads[j]) { placement[i] != placement[j] }
    }
  }
}

pub spec fn all_share(rule: Rule, threads: [Thread], placement: [Cpu]) -> Bool {
  threads.size == placement.size and every i in 0..threads.size {
    every j in 0..i {
      if rule.covers(threads[i]) and rule.covers(threads[j]) { placement[i] == placement[j] }
    }
  }
}

pub spec fn obeys(rules: Rules, threads: [Thread], placement: [Cpu]) -> Bool {
  threads.size == placement.size
    and (every cpu in placement { rules.allowed.members.has(cpu) })
    and (every rule in rules.apart { all_differ(rule, threads, placement) })
    and (every rule in rules.together { all_share(rule, threads, placement) })
}

fn Rule.is_kept_apart(self, threads: [Thread], placement: [Cpu]) -> Bool {
  require threads.size == placement.size
  claim result == all_differ(self, threads, placement)

  for i, thread in threads {
    if not @covers(thread) { continue }
    for j in 0..i {
      if placement[i] == placement[j] and @covers(threads[j]) { return false }
    }
  }

  true
}

fn Rule.is_kept_together(self, threads: [Thread], placement: [Cpu]) -> Bool {
  require threads.size == placement.size
  claim result == all_share(self, threads, placement)

  first = threads.find_where(thread => @covers(thread)) else return true
  for i, thread in threads {
    if placement[i] != placement[first] and @covers(thread) { return false }
  }

  true
}

pub fn Rules.permit(self, threads: [Thread], placement: [Cpu]) -> Bool {
  claim result == obeys(self, threads, placement)

  threads.size == placement.size
    and placement.all(cpu => @allowed.members.has(cpu))
    and @apart.all(rule => rule.is_kept_apart(threads, placement))
    and @together.all(rule => rule.is_kept_together(threads, placement))
}

// These are often misspelled, though their threads may just not have started yet.
pub fn Rules.unmatched_selectors(self, threads: [Thread]) -> List<Selector> {
  selectors = (@apart + @together + @protect + @ignore).flat_map(rule => rule.selectors)
  selectors.filter(selector => not threads.any(thread => selector.matches(thread)))
}
