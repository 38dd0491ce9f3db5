// Linked with the sample helper by --wrap=fcntl, this replaces the kernel's locks with a table in
// shared memory. It's correct unless $BUG names a bug, each of which only shows in a race.
#include <errno.h>
#include <fcntl.h>
#include <limits.h>
#include <linux/futex.h>
#include <sched.h>
#include <stdatomic.h>
#include <stdlib.h>
#include <string.h>
#include <sys/mman.h>
#include <sys/syscall.h>
#include <unistd.h>

enum { MOST_CLIENTS = 8, BYTES = 64 };
enum { FREE, SHARED, EXCLUSIVE };

static struct {
  atomic_int clients, mutex, changes;
  pid_t pids[MOST_CLIENTS];
  char modes[MOST_CLIENTS][BYTES];
} *table;

static int me, no_mutex, lets_go, misses_unlocks;

static int has_bug(const char *name) { return getenv("BUG") && strcmp(getenv("BUG"), name) == 0; }

// This runs before main, so that a client's first request is as quick as any other.
__attribute__((constructor)) static void join(int argc, char **argv) {
  int file = open(argv[argc - 1], O_RDWR);
  if (ftruncate(file, sizeof *table) != 0) abort();
  table = mmap(NULL, sizeof *table, PROT_READ | PROT_WRITE, MAP_SHARED, file, 0);
  if (table == MAP_FAILED || (me = table->clients++) >= MOST_CLIENTS) abort();
  table->pids[me] = getpid();
  no_mutex = has_bug("no-mutex");
  lets_go = has_bug("lets-go");
  misses_unlocks = has_bug("misses-unlocks");
}

static void enter(void) {
  while (!no_mutex && atomic_exchange(&table->mutex, 1)) sched_yield();
}

static void leave(void) { table->mutex = 0; }

static pid_t blocker_of(struct flock *range) {
  for (int other = 0; other < MOST_CLIENTS; other++)
    for (off_t at = range->l_start; at < range->l_start + range->l_len; at++) {
      char mode = table->modes[other][at];
      if (other != me && (mode == EXCLUSIVE || (mode == SHARED && range->l_type == F_WRLCK)))
        return table->pids[other];
    }
  return 0;
}

int __wrap_fcntl(int file, int command, struct flock *range) {
  (void)file;
  if (range->l_start + range->l_len > BYTES) abort();

  enter();
  if (command == F_GETLK) {
    if (!(range->l_pid = blocker_of(range))) range->l_type = F_UNLCK;
    leave();
    return 0;
  }

  for (int looks = 1; range->l_type != F_UNLCK && blocker_of(range); looks++) {
    int seen = table->changes;
    leave();
    if (command == F_SETLK) return errno = EAGAIN, -1;

    // Any change wakes every waiter, so a gap after a later look could be hit without a race.
    if (misses_unlocks && looks == 1) {
      if (usleep(100) != 0) return -1;
      seen = table->changes;
    }
    if (syscall(SYS_futex, &table->changes, FUTEX_WAIT, seen, NULL) && errno == EINTR) return -1;
    enter();
  }

  if (lets_go && range->l_type != F_UNLCK) {
    leave();
    usleep(100);
    enter();
  }

  char mode = range->l_type == F_UNLCK ? FREE : range->l_type == F_RDLCK ? SHARED : EXCLUSIVE;
  memset(&table->modes[me][range->l_start], mode, range->l_len);
  table->changes++;
  leave();
  syscall(SYS_futex, &table->changes, FUTEX_WAKE, INT_MAX, NULL);
  return 0;
}
