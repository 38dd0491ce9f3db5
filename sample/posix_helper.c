// A locktest helper for POSIX record locks. To test another library, copy this file, and change the
// three functions that call fcntl. README.md describes the protocol.
#include <errno.h>
#include <fcntl.h>
#include <signal.h>
#include <stdio.h>
#include <string.h>
#include <sys/time.h>
#include <unistd.h>

static int file;

static void on_alarm(int signal) { (void)signal; }

// Interrupts a blocked call after that long, or never if it's 0. The alarm repeats, in case the
// first one comes before the call has begun.
static void set_alarm(long long millis) {
  struct itimerval timer = {
      .it_value = {.tv_sec = millis / 1000, .tv_usec = millis % 1000 * 1000},
      .it_interval = {.tv_usec = 1000},
  };
  setitimer(ITIMER_REAL, &timer, NULL);
}

static void report_error(int error) { printf("error %s\n", strerror(error)); }

// `millis` is 0 for a request that mustn't wait.
static void lock(struct flock range, long long millis) {
  set_alarm(millis);
  int error = fcntl(file, millis ? F_SETLKW : F_SETLK, &range) == 0 ? 0 : errno;
  set_alarm(0);

  if (error == 0) puts("ok");
  else if (error == EAGAIN || error == EACCES) puts("busy");
  else if (error == EINTR) puts("timeout");
  else if (error == EDEADLK) puts("deadlock");
  else report_error(error);
}

static void unlock(struct flock range) {
  if (fcntl(file, F_SETLK, &range) == 0) puts("ok");
  else report_error(errno);
}

static void query(struct flock range) {
  if (fcntl(file, F_GETLK, &range) != 0) report_error(errno);
  else if (range.l_type == F_UNLCK) puts("free");
  else printf("held %ld\n", (long)range.l_pid);
}

static struct flock range_of(short type, long long start, long long length) {
  return (struct flock){.l_type = type, .l_whence = SEEK_SET, .l_start = start, .l_len = length};
}

static short type_of(const char *mode) { return strcmp(mode, "shared") == 0 ? F_RDLCK : F_WRLCK; }

static void answer(const char *line) {
  char mode[16];
  long long start, length, millis = 0;
  if (sscanf(line, "lock %15s %lld %lld wait %lld", mode, &start, &length, &millis) >= 3)
    lock(range_of(type_of(mode), start, length), millis);
  else if (sscanf(line, "upgrade %lld %lld wait %lld", &start, &length, &millis) >= 2)
    lock(range_of(F_WRLCK, start, length), millis);
  else if (sscanf(line, "unlock %lld %lld", &start, &length) == 2)
    unlock(range_of(F_UNLCK, start, length));
  else if (sscanf(line, "query %15s %lld %lld", mode, &start, &length) == 3)
    query(range_of(type_of(mode), start, length));
  else
    puts("error unknown request");
}

int main(int argc, char **argv) {
  if (argc != 2) {
    fprintf(stderr, "usage: %s FILE\n", argv[0]);
    return 2;
  }

  file = open(argv[1], O_RDWR);
  if (file < 0) {
    perror(argv[1]);
    return 1;
  }

  // Without SA_RESTART, so that the alarm ends a wait.
  sigaction(SIGALRM, &(struct sigaction){.sa_handler = on_alarm}, NULL);
  setvbuf(stdout, NULL, _IOLBF, 0);
  printf("ready %ld\n", (long)getpid());

  char line[256];
  while (fgets(line, sizeof line, stdin)) answer(line);
  return 0;
}
