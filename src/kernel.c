// The C side of kernel.stet.
// cc:
#include "stet.h"
#include <errno.h>
#include <unistd.h>

static bool kernel_has_process(int64_t pid) {
  return getpgid((pid_t)pid) >= 0 || errno != ESRCH;
}
