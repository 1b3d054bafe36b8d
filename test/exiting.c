// Ends by itself. Like any large process, it then takes the kernel a while to clear away.
// The arguments say which thread ends it, and the status that a shell should then show.
#define _GNU_SOURCE
#include <pthread.h>
#include <signal.h>
#include <stdio.h>
#include <stdlib.h>
#include <string.h>
#include <sys/mman.h>
#include <unistd.h>

static int status;

// Mapping the same memory over and over is as slow to undo as 8 GB, but needs only 48 MB.
static void grow(void) {
  int memory = memfd_create("memory", 0), size = 32 << 20;
  if (ftruncate(memory, size) != 0) _exit(1);
  for (int i = 0; i < 256; i++) mmap(NULL, size, PROT_READ, MAP_SHARED | MAP_POPULATE, memory, 0);
}

static void *finish(void *unused) {
  grow();
  dprintf(1, "%d\n", getpid());
  if (status > 128) raise(status - 128);
  _exit(status);
}

static void *idle(void *unused) {
  for (;;) pause();
}

int main(int argc, char **argv) {
  pthread_t thread;
  status = atoi(argv[2]);
  if (strcmp(argv[1], "only") == 0) finish(NULL);

  for (int i = 0; i < 20; i++) pthread_create(&thread, NULL, idle, NULL);
  if (strcmp(argv[1], "main") == 0) finish(NULL);

  pthread_create(&thread, NULL, finish, NULL);
  if (strcmp(argv[1], "headless") == 0) pthread_exit(NULL);
  idle(NULL);
}
