// Words what corefit prints. A thread chooses its own name, so names are made safe to show.
import printf
import unicode
import ./cpus { Cpu, CpuSet }
import ./outside { OutsideLoad }
import ./roster { Move, Roster }
import ./rules { Rules }
import ./scheduler { ThreadId, Tid }
import ./thread { Thread }
import ./tuner { Event }
import ./usage { percent }
import ./verdict { Queueing, Shortfall }

pub fn proposal(rules: Rules, roster: Roster, placement: [Cpu]) -> Text {
  var planned = Map<ThreadId, Cpu>()
  for at, thread in roster.threads { planned[thread.id] = placement[at] }

  threads = roster.everyone().sorted_by(thread => (thread.id.started, thread.id.tid))
  var rows: List<List<Text>> = [["TID", "NAME", "RUNNING", "QUEUED", "CPUS", "PLAN"]]
  for thread in threads {
    plan = if planned.get(thread.id) is some(cpu) { "{cpu}" } else { "-" }
    (running, queued) = (percent(thread.usage.running), percent(thread.usage.queued))
    rows.push(["{thread.id.tid}", thread.name, running, queued, "{thread.mask}", plan])
  }

  if not rules.protect.is_empty() {
    rows[0].push("PROTECTED")
    for at, thread in threads {
      rows[at + 1].push(if rules.protects(thread) { "yes" } else { "no" })
    }
  }

  unicode.format_table(rows, [:right, :left, :right, :right])
}

fn label(tid: Tid, name: Str) -> Text { "{tid} {printf.replace_control_chars(name)}" }

pub fn no_headroom(thread: Thread, cpu: Cpu) -> Text {
  "{label(thread.id.tid, thread.name)} has no headroom on cpu {cpu}"
}

pub fn exits(running: Int) -> Text {
  "threads that exited ran for {percent(running)} of a processor, and their queueing can't be measured"
}

pub fn outside_loads(outside: OutsideLoad, allowed: CpuSet) -> Text {
  var text = ""
  for at, load in outside.on(allowed) {
    text.add("cpu {allowed.members[at]}: {percent(load)} outside load\n")
  }

  text
}

fn with_moves(headline: Str, moves: [Move]) -> Text {
  var text = "{headline}\n"
  for move in moves {
    text.add("  {label(move.thread.tid, move.name)}: {move.from} -> {move.to}\n")
  }

  text
}

fn level(rules: Rules, now: Queueing) -> Text {
  total = "queueing is {percent(now.total)}"
  if rules.protect.is_empty() { total } else { "{total}, protected {percent(now.protected)}" }
}

fn change(rules: Rules, before: Queueing, after: Queueing) -> Text {
  total = "queueing went from {percent(before.total)} to {percent(after.total)}"
  if rules.protect.is_empty() { return total }
  "{total}, protected from {percent(before.protected)} to {percent(after.protected)}"
}

fn ending(shortfall: Shortfall) -> Text {
  match shortfall {
    :too_little_gain => ""
    :lull => ", but demand fell"
    :queued_more(tid, name) => ", and {label(tid, name)} queued more"
    :exits(running) => ", but {exits(running)}"
  }
}

pub fn opening(pid: Tid, threads: [Thread]) -> Text {
  "watching {threads.size.with_noun("thread", "threads")} of process {pid}\n"
}

pub fn event(rules: Rules, event: Event, elapsed: Duration) -> Text {
  text = match event {
    :tried(before, moves) => with_moves("trial: {level(rules, before)}", moves)
    :kept(before, after) => "kept: {change(rules, before, after)}\n"
    :undone(before, after, shortfall, moves) => {
      with_moves("undone: {change(rules, before, after)}{ending(shortfall)}", moves)
    }
    :repaired(moves) => with_moves("repaired: the placement no longer obeyed the rules", moves)
    :released(moves) => with_moves("released: no placement is in force", moves)
    :blocked(:obstacle(obstacle)) => "blocked: {obstacle}\n"
    :blocked(:exits(running)) => "blocked: {exits(running)}\n"
    :warning(warning) => return "corefit: warning: {warning}\n"
  }

  "[{elapsed.float_seconds().to_fixed(1)}s] {text}"
}

pub fn closing(moves: [Move], has_ended: Bool) -> Text {
  if has_ended { return "the process has ended\n" }
  with_moves("restored {moves.size.with_noun("thread", "threads")}", moves)
}
