// cc: -D_GNU_SOURCE
#include <errno.h>
#include <fcntl.h>
#include <sched.h>
#include <stdio.h>
#include <string.h>
#include <sys/file.h>
#include <unistd.h>
#include "stet.h"

enum { max_cpus = 8192 };  // The same limit as Cpu's, in cpus.stet.

static StetOutcome syscalls_set_affinity(int64_t tid, IntSlice cpus, StetOutcome ok(void)) {
  cpu_set_t mask[max_cpus / CPU_SETSIZE] = {0};
  for (size_t i = 0; i < cpus.size; i++) CPU_SET_S(cpus.data[i], sizeof mask, mask);

  if (sched_setaffinity((pid_t)tid, sizeof mask, mask) == 0 || errno == ESRCH) return ok();
  if (errno == EINVAL) return stet_fail("that's offline, or outside what Linux allows the thread");
  return stet_fail("%s", strerror(errno));
}

static StetOutcome syscalls_lock_process(int64_t pid, StetOutcome ok(bool result)) {
  char path[32];
  snprintf(path, sizeof path, "/proc/%lld", (long long)pid);
  int folder = open(path, O_RDONLY | O_DIRECTORY | O_CLOEXEC);
  if (folder < 0) return stet_fail("%s", strerror(errno));
  if (flock(folder, LOCK_EX | LOCK_NB) == 0) return ok(true);  // The folder stays open.

  int error = errno;
  close(folder);
  return error == EWOULDBLOCK ? ok(false) : stet_fail("%s", strerror(error));
}
