// cc: -D_GNU_SOURCE
#include <errno.h>
#include <sched.h>
#include <string.h>
#include "stet.h"

enum { max_cpus = 8192 };  // The same limit as Cpu's, in cpus.stet.

static StetOutcome syscalls_set_affinity(int64_t tid, IntSlice cpus, StetOutcome ok(void)) {
  cpu_set_t mask[max_cpus / CPU_SETSIZE] = {0};
  for (size_t i = 0; i < cpus.size; i++) CPU_SET_S(cpus.data[i], sizeof mask, mask);

  if (sched_setaffinity((pid_t)tid, sizeof mask, mask) == 0 || errno == ESRCH) return ok();
  if (errno == EINVAL) return stet_fail("that's offline, or outside what Linux allows the thread");
  return stet_fail("%s", strerror(errno));
}
