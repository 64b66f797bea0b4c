// The system calls that Stet has no port for. syscalls.c makes them. It's a trusted library because
// a sandboxed one may not change another process.
import glue

pub port Syscalls {
  // Calls sched_setaffinity. It does nothing if there's no such thread.
  set_affinity(tid: Int, cpus: [Int]) fails glue.LibraryError
    require tid > 0

  // Takes an flock on /proc/PID until this program ends. Returns false if another program has it.
  lock_process(pid: Int) -> Bool fails glue.LibraryError
}
