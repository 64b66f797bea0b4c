// What corefit knows about one thread.
import ./cpus { Cpu, CpuSet }
import ./scheduler { ThreadId }
import ./usage { Reading, Usage }

pub data Thread {
  id: ThreadId,
  name: Text,
  mask: CpuSet,
  original: CpuSet,       // the mask that it would have without corefit
  given: CpuSet? = none,  // the last mask that corefit gave it, or that it seems to have inherited
  moved_at: MonotonicTime? = none,
  before_trial: CpuSet? = none,  // its earlier mask, if a trial that's still open has moved it
  reading: Reading = usage.unborn,
  read_at: MonotonicTime = MonotonicTime.distant_past(),
  usage: Usage = Usage {},  // between the last two scans
  last_cpu: Cpu = 0,
}

// Whose setting a thread's mask is.
pub type MaskSource =
  | own          // it's the thread's original
  | pinned       // it's a pin of corefit's, on a thread that corefit has moved
  | inherited    // it seems to be a pin of corefit's, on a thread that corefit has never moved
  | overwritten  // something else has replaced a pin of corefit's

pub fn Thread.mask_source(self) -> MaskSource {
  if @mask == @original { return :own }
  if @given != @mask { return :overwritten }
  if @moved_at is none { :inherited } else { :pinned }
}

pub fn Thread.is_owed_original(self) -> Bool { @mask_source() is not :own }
