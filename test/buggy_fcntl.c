// Linked with the sample helper by --wrap=fcntl, this gives it the bug that $BUG names.
#include <errno.h>
#include <fcntl.h>
#include <stdlib.h>
#include <string.h>
#include <sys/random.h>
#include <unistd.h>

int __real_fcntl(int file, int command, ...);

static int has_bug(const char *name) { return strcmp(getenv("BUG"), name) == 0; }

static int one_in(unsigned odds) {
  unsigned number;
  return getrandom(&number, sizeof number, 0) == sizeof number && number % odds == 0;
}

int __wrap_fcntl(int file, int command, struct flock *range) {
  int is_unlock = range->l_type == F_UNLCK;
  if (has_bug("short-unlock") && is_unlock && range->l_len > 1) range->l_len -= 1;
  if (has_bug("32-bit-offsets")) range->l_start &= 0xffffffff;
  if (has_bug("weak-exclusive") && command != F_GETLK && !is_unlock) range->l_type = F_RDLCK;
  if (has_bug("never-wakes") && command == F_SETLKW)
    return __real_fcntl(file, F_SETLK, range) == 0 ? 0 : pause();
  if (has_bug("looks-once-more") && command == F_SETLKW) {
    if (__real_fcntl(file, F_SETLK, range) == 0) return 0;
    pause();
    if (__real_fcntl(file, F_SETLK, range) == 0) return 0;
    errno = EINTR;
    return -1;
  }
  if (has_bug("loses-unlocks") && is_unlock && one_in(10)) return 0;
  if (has_bug("crashes") && is_unlock) _exit(9);

  struct flock as_exclusive = *range;
  as_exclusive.l_type = F_WRLCK;
  int result = __real_fcntl(file, command, range);
  if (has_bug("aborts-on-deadlock") && result != 0 && errno == EDEADLK) abort();

  // Half of the time, this names the first holder in the range, whether or not that one conflicts.
  if (has_bug("guesses") && command == F_GETLK && range->l_type != F_UNLCK && one_in(2)) {
    *range = as_exclusive;
    return __real_fcntl(file, command, range);
  }

  if (has_bug("names-itself") && command == F_GETLK) range->l_pid = getpid();
  return result;
}
