// Exits with 0. Like any large process, it then takes the kernel a while to clear away.
#define _GNU_SOURCE
#include <stdio.h>
#include <sys/mman.h>
#include <unistd.h>

// Mapping the same memory over and over is as slow to undo as 16 GB, but needs only 64 MB.
static void grow(void) {
  int memory = memfd_create("memory", 0), size = 32 << 20;
  if (ftruncate(memory, size) != 0) _exit(1);
  for (int i = 0; i < 512; i++) mmap(NULL, size, PROT_READ, MAP_SHARED | MAP_POPULATE, memory, 0);
}

int main(void) {
  grow();
  printf("%d\n", getpid());
}
