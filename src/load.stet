// What a group of threads adds to a processor, or all that's on one.
import ./usage { Share, Usage }

// The planner balances weight, and protection goes by demand. Both are sums of shares, as is work.
pub data Load {
  work: Int = 0,    // running time, with any outside load
  demand: Int = 0,  // that, and the queueing that counts as demand
  weight: Int = 0,  // that, and a little for each idle thread, so that even those spread out
  thread_count: Int = 0,
  protected_count: Int = 0,
}

pub fn Load.of_outside(share: Share) -> Load { Load { work: share, demand: share, weight: share } }

// A thread that isn't idle has some demand, even if it's light and has only queued.
pub fn Load.of_thread(usage: Usage, demand: Share, is_protected: Bool) -> Load {
  weight = max(demand, 1)
  Load {
    work: usage.running,
    demand: if usage.runnable() == 0 { 0 } else { weight },
    weight,
    thread_count: 1,
    protected_count: if is_protected { 1 } else { 0 },
  }
}

pub fn Load.plus(self, other: Load) -> Load {
  Load {
    work: @work + other.work,
    demand: @demand + other.demand,
    weight: @weight + other.weight,
    thread_count: @thread_count + other.thread_count,
    protected_count: @protected_count + other.protected_count,
  }
}

pub fn Load.minus(self, other: Load) -> Load {
  Load {
    work: @work - other.work,
    demand: @demand - other.demand,
    weight: @weight - other.weight,
    thread_count: @thread_count - other.thread_count,
    protected_count: @protected_count - other.protected_count,
  }
}
