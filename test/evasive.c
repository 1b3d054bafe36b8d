// Processes that are hard to catch. Each ignores TERM, and gives up by itself after 20 seconds.
#include <pthread.h>
#include <signal.h>
#include <stdio.h>
#include <string.h>
#include <time.h>
#include <unistd.h>

static void *linger(void *unused) {
  sleep(20);
  puts("escaped");
  return unused;
}

int main(int argc, char **argv) {
  signal(SIGTERM, SIG_IGN);

  // This one looks like a zombie, while its other thread runs on.
  if (argc > 1 && strcmp(argv[1], "headless") == 0) {
    pthread_t thread;
    pthread_create(&thread, NULL, linger, NULL);
    pthread_exit(NULL);
  }

  // This one moves to a new pid and a new session as fast as it can.
  for (time_t end = time(NULL) + 20; time(NULL) < end; setsid()) {
    if (fork() > 0) _exit(0);
  }

  puts("escaped");
}
