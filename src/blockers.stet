// Remembers what's in the way of a placement or a trial, so that each thing is only reported once.
import ./groups { Obstacle }

pub type Blocker = obstacle(Obstacle) | exits(running: Int)

pub type Blockers {
  obstacle: Obstacle? = none,  // this lasts until there's a placement, or another obstacle
  has_exits: Bool = false,     // this lasts until a trial starts, however much they run meanwhile
}

pub fn Blockers.new() -> Blockers { Blockers {} }

// Returns whether it's new.
pub fn Blockers.add(edit self, blocker: Blocker) -> Bool {
  match blocker {
    :obstacle(obstacle) => replace(edit @obstacle, obstacle) != obstacle
    :exits(_) => not replace(edit @has_exits, true)
  }
}

pub fn Blockers.has_obstacle(self) -> Bool { @obstacle is not none }

pub fn Blockers.clear_obstacle(edit self) { @obstacle = none }
