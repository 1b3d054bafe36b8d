// `regroup MOVE ...` stays in its process group, or moves to a new group or session. Then:
// - `regroup MOVE PROGRAM [ARGUMENT...]` becomes that program.
// - `regroup MOVE NUMBER` prints the pid of a child that it leaves in another group, sends that
//   signal to its own group, and exits. The child gives up by itself after 20 seconds.
#include <signal.h>
#include <stdio.h>
#include <stdlib.h>
#include <string.h>
#include <unistd.h>

int main(int argc, char **argv) {
  if (argc < 3) return 99;
  if ((strcmp(argv[1], "group") == 0 && setpgid(0, 0) < 0) ||
      (strcmp(argv[1], "session") == 0 && setsid() < 0)) {
    perror(argv[1]);
    return 99;
  }

  int number = atoi(argv[2]);
  if (number == 0) {
    execvp(argv[2], argv + 2);
    return 99;
  }

  pid_t child = fork();
  if (child == 0) return sleep(20);
  setpgid(child, child);
  dprintf(1, "%d\n", child);
  return kill(0, number);
}
