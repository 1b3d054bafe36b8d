// Asks its parent to trace it, as a program does to check for a debugger, and gives up by itself
// after 20 seconds. The first argument says which thread asks, and the second what it does next.
#include <pthread.h>
#include <signal.h>
#include <stdio.h>
#include <stdlib.h>
#include <string.h>
#include <sys/ptrace.h>
#include <unistd.h>

static void *ask(void *next) {
  usleep(200000);  // A leftover has been orphaned by now.
  if (ptrace(PTRACE_TRACEME, 0, 0, 0) != 0) exit(77);
  if (strcmp(next, "exit") == 0) exit(3);
  if (strcmp(next, "exec") == 0) execlp("sleep", "sleep", "20", NULL);
  if (strcmp(next, "raise") == 0) raise(SIGWINCH);
  sleep(20);
  puts("escaped");
  exit(0);
}

int main(int argc, char **argv) {
  if (argc != 3) return 2;
  signal(SIGTERM, SIG_IGN);
  printf("%d\n", getpid());
  fflush(stdout);
  if (strcmp(argv[1], "main") == 0) ask(argv[2]);

  pthread_t thread;
  pthread_create(&thread, NULL, ask, argv[2]);
  pthread_join(thread, NULL);
}
