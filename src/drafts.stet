// Searches for changes that lessen the strain on the protected threads. It starts from a packing
// that obeys the rules, and only makes changes that obey them too, so protection can't stand in the
// way of a placement.
part of packing

data Search {
  capacity: Int,
  movable: List<Size>,         // heaviest first
  baseline: Baseline? = none,  // only if it may move more threads than it has to
}

// Returns none if no thread is protected.
fn Packing.new_search(self, capacity: Int) -> Search? {
  if @groups.all(group => group.load.protected_count == 0) { return none }
  Search { capacity, movable: @movable().sorted_by(group => -@groups[group].load.weight) }
}

fn Packing.busiest_first(self) -> List<Slot> {
  @all_slots().sorted_by(slot => -@loads[slot].weight)
}

// The slots that a group could go in are compared by these fields, in order.
data Drawback {
  strain: Strain,
  moves: Int,
  neighbors: Int,  // that it gives protected threads, since even an idle one may wake up
  weight: Int,
}

Drawback is Ordered

fn Packing.drawback(self, group: Size, slot: Slot, search: Search) -> Drawback {
  own = @groups[group].load
  others = if @slots[group] == slot { @loads[slot].minus(own) } else { @loads[slot] }
  Drawback {
    strain: added_strain(others, others.plus(own), search.capacity),
    moves: @groups[group].moves_to(slot),
    neighbors: others.protected_count * own.thread_count
      + own.protected_count * others.thread_count,
    weight: others.weight,
  }
}

// This may be the one that it's in.
fn Packing.best_slot(self, group: Size, search: Search, may_add_moves: Bool) -> Slot? {
  var slots = @all_slots()
  slots.retain(slot => {
    (may_add_moves or @extra_moves(group, slot) <= 0) and @fits(group, slot, leaving: group)
  })

  slots.min_by(slot => @drawback(group, slot, search))
}

// Sends each group to its best slot, if that moves no more threads. Returns whether any changed.
fn Packing.redirect(edit self, search: Search) -> Bool {
  var has_changed = false
  for group in search.movable {
    to = @best_slot(group, search, may_add_moves: false) else panic("it fits where it is")
    if @drawback(group, to, search) < @drawback(group, @slot_of(group), search) {
      @rearrange([(group, to)])
      has_changed = true
    }
  }

  has_changed
}

// A change that's made to see what it adds to the strain and the moves, and is then taken back.
data Draft {
  origins: List<(Size, Slot)> = [],
  destinations: List<(Size, Slot)> = [],
  strain: Strain = Strain {},
  moves: Int = 0,
}

// The draft has just been made.
fn Packing.is_worth_making(self, draft: Draft, search: Search) -> Bool {
  (draft.strain, draft.moves) < (Strain {}, 0)
    and (draft.moves <= 0 or (search.baseline is some(baseline) and @justifies(draft, baseline)))
}

// Drafts are compared by what they add for each thread that they move, and then by the moves.
fn Draft.cost(self) -> (i128, Int, Int) {
  count = max(@moves, 1)
  (@strain.overload / count, @strain.company / count, @moves)
}

fn Packing.pick_up(edit self, group: Size, search: Search, edit draft: Draft) {
  slot = @slot_of(group)
  before = copy @loads[slot]
  @lift(group)
  draft.origins.push((group, slot))
  draft.strain = draft.strain.plus(added_strain(before, @loads[slot], search.capacity))
  draft.moves -= @groups[group].moves_to(slot)
}

fn Packing.put_down(edit self, group: Size, slot: Slot, search: Search, edit draft: Draft) {
  before = copy @loads[slot]
  @put(group, slot)
  draft.destinations.push((group, slot))
  draft.strain = draft.strain.plus(added_strain(before, @loads[slot], search.capacity))
  draft.moves += @groups[group].moves_to(slot)
}

fn Packing.rearrange(edit self, places: [(Size, Slot)]) {
  for (group, _) in places { @lift(group) }
  for (group, slot) in places { @put(group, slot) }
}

// Takes the draft back, and keeps it if it's the best so far.
fn Packing.weigh(edit self, take draft: Draft, search: Search, edit best: Draft?) {
  is_whole = draft.destinations.size == draft.origins.size
  is_wanted = is_whole and @is_worth_making(draft, search)
  @rearrange(draft.origins)
  if is_wanted and (best is not some(other) or draft.cost() < other.cost()) { best = draft }
}

// Moves the group to its best slot, unless it's there already.
fn Packing.send_on(edit self, group: Size, search: Search, edit draft: Draft) {
  to = @best_slot(group, search, may_add_moves: search.baseline is not none)
    else panic("it fits where it is")
  if to == @slot_of(group) { return }
  @pick_up(group, search, edit draft)
  @put_down(group, to, search, edit draft)
}

// Moves unprotected work out of the slot, heaviest first, until the draft is worth making.
fn Packing.shed(edit self, slot: Slot, search: Search, edit draft: Draft) {
  for group in search.movable {
    if @slots[group] != slot
        or @groups[group].load.protected_count > 0
        or @groups[group].load.demand == 0 {
      continue
    }

    if @is_worth_making(draft, search) { return }
    @send_on(group, search, edit draft)
  }
}

// Moves groups into a slot, whose own groups make way. The draft is left unfinished if the rules or
// a settling time stand in the way.
fn Packing.move_in(edit self, party: [Size], to: Slot, search: Search) -> Draft {
  var draft = Draft {}
  party_rules = party.flat_map(group => @groups[group].apart_rules)
  rivals = Set.of(party_rules.filter_map(rule => @holders[rule][to])).keys()
  for group in party + rivals { @pick_up(group, search, edit draft) }
  for group in party {
    if not @fits(group, to) { return draft }
    @put_down(group, to, search, edit draft)
  }

  for rival in rivals {
    if @groups[rival].fixed_at is not none { return draft }
    onward = @best_slot(rival, search, may_add_moves: true) else return draft
    @put_down(rival, onward, search, edit draft)
  }

  // A draft moves each group once, and an unprotected one that had just come might be shed again.
  if party.all(group => @groups[group].load.protected_count > 0) { @shed(to, search, edit draft) }
  draft
}

fn Packing.weigh_trades(edit self, group: Size, search: Search, edit best: Draft?) {
  from = @slot_of(group)
  for other in search.movable {
    to = @slot_of(other)
    trade = Step { group, to, displaced: (other, from) }
    is_promising = to != from
      and @groups[other].load.demand > 0
      and @strain_added_by(trade, search.capacity) < Strain {}
      and @fits(group, to, leaving: other)
      and @fits(other, from, leaving: group)
    if not is_promising { continue }

    var draft = Draft {}
    for each_one in [group, other] { @pick_up(each_one, search, edit draft) }
    @put_down(group, to, search, edit draft)
    @put_down(other, from, search, edit draft)
    @weigh(draft, search, edit best)
  }
}

// The protected groups of each slot that could be freed of them, with the lightest set first.
fn Packing.clearable_sets(self) -> List<List<Size>> {
  var sets = List.filled(@cpus.size, List<Size>())
  for index, group in @groups {
    if group.load.protected_count > 0 { sets[@slot_of(index)].push(index) }
  }

  sets
    .filter(set => not set.is_empty() and set.all(group => @groups[group].fixed_at is none))
    .sorted_by(set => set.sum(group => @groups[group].load.demand))
}

// A group may trade places with another, or go where others have to make way. The slot's protected
// groups may also go together, which frees it for the rest of the work.
fn Packing.best_reshuffle(edit self, from: Slot, search: Search) -> Draft? {
  tenants = search.movable.filter(group => @slots[group] == from)
  protected = tenants.filter(group => @groups[group].load.protected_count > 0)
  var parties = List<List<Size>>(), best: Draft? = none
  for group in tenants {
    is_busy = @groups[group].load.demand > 0
    if is_busy and @loads[from].protected_count > 0 { @weigh_trades(group, search, edit best) }
    if (is_busy and @groups[group].load.protected_count > 0)
        or not @groups[group].apart_rules.is_empty() {
      parties.push([group])
    }
  }

  if not protected.is_empty() { parties.push_unique(protected) }

  // If the work that makes way would have nowhere to go, a third slot's protected groups may come
  // too.
  is_cornered =
    @loads[from].demand > search.capacity and @loads.all(load => load.protected_count > 0)
  clearable = if is_cornered { @clearable_sets() } else { [] }
  for to in @all_slots().filter(slot => slot != from).sorted_by(slot => @loads[slot].weight) {
    for party in parties { @weigh(@move_in(party, to, search), search, edit best) }
    third = copy clearable.first_where(set => @slots[set[0]] != from and @slots[set[0]] != to)
      else continue
    for party in parties {
      @weigh(@move_in(party + copy third, to, search), search, edit best)
    }
  }

  best
}

fn Packing.adopt(edit self, draft: Draft, edit search: Search) {
  @rearrange(draft.destinations)
  if search.baseline is not none { search.baseline = @baseline() }
}

// Makes the best reshuffle of each slot in turn. Returns whether there was any.
fn Packing.reshuffle(edit self, edit search: Search) -> Bool {
  var has_changed = false
  for from in @busiest_first() {
    draft = @best_reshuffle(from, search) else continue
    @adopt(draft, edit search)
    has_changed = true
  }

  has_changed
}
