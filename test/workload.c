// A stand-in for a tracking program. Each line of input is a command, and is answered by a line.
//
//   start NAME PERCENT [COUNT]   starts threads that work for that share of each 10 ms frame
//   pinned NAME CPU              starts an idle thread, and pins it
//   wake NAME COUNT              starts threads that only wake in each frame, and sleep again
//   spin NAME                    starts two threads that work for 10% of each frame, and spin at
//                                a barrier four times in it
//   demand NAME PERCENT          changes that share
//   rename NAME NEW              changes that thread's name
//   fork NAME CHILD              has that thread start an idle one, which inherits its mask
//   churn NAME                   has that thread start a short-lived one in every frame
//   pinned-jobs NAME CPU         has it start a thread named job in every frame, which is pinned
//                                and lives for 50 ms
//   jobs NAME COUNT PERCENT      has it start threads named job in every frame, which each work
//                                for that share of the frame, and wait for them
//
// It exits at the end of its input.
#define _GNU_SOURCE
#include <pthread.h>
#include <stdatomic.h>
#include <stdbool.h>
#include <stdio.h>
#include <stdlib.h>
#include <string.h>
#include <time.h>
#include <unistd.h>

enum { frame_ns = 10000000, max_jobs = 8 };

typedef struct Worker {
  char name[16];
  pthread_t thread;
  atomic_int percent;
  int cpu;
  bool is_idle, spins;
  atomic_bool churns;
  atomic_int job_count, job_percent, pinned_job_cpu;
  struct Worker *_Atomic child;
  struct Worker *next;
} Worker;

static long long read_clock(clockid_t clock) {
  struct timespec now;
  clock_gettime(clock, &now);
  return now.tv_sec * 1000000000LL + now.tv_nsec;
}

// The thread inherits its mask if `cpu` is -1.
static pthread_t start_thread(void *(*run)(void *), void *argument, int cpu) {
  pthread_attr_t attributes;
  pthread_attr_init(&attributes);
  pthread_attr_setstacksize(&attributes, 256 << 10);
  if (cpu >= 0) {
    cpu_set_t mask = {0};
    CPU_SET(cpu, &mask);
    pthread_attr_setaffinity_np(&attributes, sizeof mask, &mask);
  }
  pthread_t thread;
  if (pthread_create(&thread, &attributes, run, argument) != 0) abort();
  pthread_attr_destroy(&attributes);
  return thread;
}

static void *live_briefly(void *unused) {
  usleep(random() % 400000);
  return unused;
}

static void *wait_as_job(void *unused) {
  pthread_setname_np(pthread_self(), "job");
  usleep(50000);
  return unused;
}

static void compute(long long ns) {
  long long done_at = read_clock(CLOCK_THREAD_CPUTIME_ID) + ns;
  while (read_clock(CLOCK_THREAD_CPUTIME_ID) < done_at) {}
}

static void *do_job(void *argument) {
  Worker *creator = argument;
  pthread_setname_np(pthread_self(), "job");
  compute(frame_ns / 100 * creator->job_percent);
  return NULL;
}

static void run_jobs(Worker *self) {
  pthread_t jobs[max_jobs];
  int count = self->job_count;
  for (int i = 0; i < count; i++) jobs[i] = start_thread(do_job, self, -1);
  for (int i = 0; i < count; i++) pthread_join(jobs[i], NULL);
}

static void spin_at_barrier(void) {
  static atomic_llong arrivals;
  long long both_here = arrivals++ / 2 * 2 + 2;
  while (arrivals < both_here) {}
}

static void *work(void *argument);

static void start_worker(Worker *worker) {
  worker->thread = start_thread(work, worker, worker->cpu);
  pthread_setname_np(worker->thread, worker->name);
}

static void *work(void *argument) {
  Worker *self = argument;
  while (self->is_idle) pause();
  for (;;) {
    if (self->child) {
      start_worker(self->child);
      self->child = NULL;
    }
    if (self->churns) pthread_detach(start_thread(live_briefly, NULL, -1));
    if (self->pinned_job_cpu >= 0) {
      pthread_detach(start_thread(wait_as_job, NULL, self->pinned_job_cpu));
    }

    long long frame_end = (read_clock(CLOCK_MONOTONIC) / frame_ns + 1) * frame_ns;
    run_jobs(self);
    int steps = self->spins ? 4 : 1;
    for (int i = 0; i < steps; i++) {
      compute(frame_ns / 100 * self->percent / steps);
      if (self->spins) spin_at_barrier();
    }
    struct timespec until = {frame_end / 1000000000, frame_end % 1000000000};
    clock_nanosleep(CLOCK_MONOTONIC, TIMER_ABSTIME, &until, NULL);
  }
}

static Worker *workers;

static Worker *new_worker(const char *name, int percent) {
  Worker *worker = calloc(1, sizeof *worker);
  strcpy(worker->name, name);
  worker->percent = percent;
  worker->cpu = -1;
  worker->pinned_job_cpu = -1;
  worker->is_idle = percent == 0;
  worker->next = workers;
  return workers = worker;
}

static Worker *find_worker(const char *name) {
  for (Worker *worker = workers; worker; worker = worker->next) {
    if (strcmp(worker->name, name) == 0) return worker;
  }
  abort();
}

int main(void) {
  char line[100], name[16], new_name[16], child[16];
  while (fgets(line, sizeof line, stdin)) {
    int percent, cpu, count = 1;
    if (sscanf(line, "start %15s %d %d", name, &percent, &count) >= 2) {
      while (count-- > 0) start_worker(new_worker(name, percent));
    } else if (sscanf(line, "pinned-jobs %15s %d", name, &cpu) == 2) {
      find_worker(name)->pinned_job_cpu = cpu;
    } else if (sscanf(line, "pinned %15s %d", name, &cpu) == 2) {
      Worker *worker = new_worker(name, 0);
      worker->cpu = cpu;
      start_worker(worker);
    } else if (sscanf(line, "wake %15s %d", name, &count) == 2) {
      while (count-- > 0) {
        Worker *worker = new_worker(name, 0);
        worker->is_idle = false;
        start_worker(worker);
      }
    } else if (sscanf(line, "spin %15s", name) == 1) {
      for (int i = 0; i < 2; i++) {
        Worker *worker = new_worker(name, 10);
        worker->spins = true;
        start_worker(worker);
      }
    } else if (sscanf(line, "demand %15s %d", name, &percent) == 2) {
      find_worker(name)->percent = percent;
    } else if (sscanf(line, "rename %15s %15s", name, new_name) == 2) {
      Worker *worker = find_worker(name);
      pthread_setname_np(worker->thread, strcpy(worker->name, new_name));
    } else if (sscanf(line, "fork %15s %15s", name, child) == 2) {
      Worker *parent = find_worker(name);
      parent->child = new_worker(child, 0);
      while (parent->child) usleep(1000);
    } else if (sscanf(line, "churn %15s", name) == 1) {
      find_worker(name)->churns = 1;
    } else if (sscanf(line, "jobs %15s %d %d", name, &count, &percent) == 3 && count <= max_jobs) {
      find_worker(name)->job_percent = percent;
      find_worker(name)->job_count = count;
    } else {
      abort();
    }
    puts("done");
    fflush(stdout);
  }
}
