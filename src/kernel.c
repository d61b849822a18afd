// The C side of kernel.stet.
// cc:
#include "stet.h"
#include <errno.h>
#include <fcntl.h>
#include <limits.h>
#include <linux/netlink.h>
#include <linux/sock_diag.h>
#include <linux/unix_diag.h>
#include <stdio.h>
#include <sys/socket.h>
#include <sys/stat.h>
#include <unistd.h>

static StetOutcome fail_with_errno(int number) {
  return fail_with_Failure((Failure){.kind = Failure_system, .system = number});
}

static StetOutcome close_and_fail(int fd, int number) {
  close(fd);
  return fail_with_errno(number);
}

static char *c_string(Bytes path) {
  char *name = stet_allocate(path.size + 1);
  for (size_t i = 0; i < path.size; i++) name[i] = (char)path.data[i];
  return name;
}

static bool kernel_has_process(int64_t pid) {
  return getpgid((pid_t)pid) >= 0 || errno != ESRCH;
}

static StetOutcome kernel_read_regular_file(Bytes path, int64_t device, int64_t inode,
                                            int64_t max_bytes, bool follow,
                                            StetOutcome ok(Bytes result)) {
  // O_PATH pins whatever has the name without opening it, so a pipe's other end sees nothing.
  int pin = open(c_string(path), O_PATH | O_CLOEXEC | (follow ? 0 : O_NOFOLLOW));
  if (pin < 0) return fail_with_errno(errno);
  struct stat found;
  if (fstat(pin, &found) < 0) return close_and_fail(pin, errno);
  if (!S_ISREG(found.st_mode) || found.st_dev != (dev_t)device || found.st_ino != (ino_t)inode) {
    close(pin);
    return fail_with_Failure((Failure){.kind = Failure_not_that_file});
  }

  // Only root and the file's owner may read it without moving its access time.
  char pinned[32];
  snprintf(pinned, sizeof pinned, "/proc/self/fd/%d", pin);
  int flags = O_RDONLY | O_NONBLOCK | O_CLOEXEC;
  int fd = open(pinned, flags | O_NOATIME);
  if (fd < 0 && errno == EPERM) fd = open(pinned, flags);
  if (fd < 0) return close_and_fail(pin, errno);
  close(pin);

  Bytes start = {0};
  uint8_t piece[4096];
  while ((int64_t)start.size < max_bytes) {
    size_t left = (size_t)max_bytes - start.size;
    ssize_t count = read(fd, piece, left < sizeof piece ? left : sizeof piece);
    if (count == 0) break;
    if (count < 0 && errno != EINTR) return close_and_fail(fd, errno);
    if (count > 0) stet_append(&start, piece, (size_t)count);
  }
  close(fd);
  return ok(start);
}

static StetOutcome kernel_link_in_proc(Bytes path, StetOutcome ok(Bytes result)) {
  char link[PATH_MAX], target[PATH_MAX];
  int length = snprintf(link, sizeof link, "/proc/%.*s", (int)path.size, (const char *)path.data);
  if (length < 0 || length >= PATH_MAX) return fail_with_errno(ENAMETOOLONG);

  ssize_t size = readlink(link, target, sizeof target);
  if (size < 0 && errno != ENAMETOOLONG) return fail_with_errno(errno);
  if (size < 0 || size == PATH_MAX) return fail_with_Failure((Failure){.kind = Failure_name_too_long});
  return ok(stet_bytes((const uint8_t *)target, (size_t)size));
}

static StetOutcome kernel_mount_of(Bytes path, StetOutcome ok(int64_t result)) {
  struct statx found;
  if (statx(AT_FDCWD, c_string(path), 0, STATX_MNT_ID, &found) < 0) return fail_with_errno(errno);
  if (!(found.stx_mask & STATX_MNT_ID)) return fail_with_errno(ENOSYS);
  return ok((int64_t)found.stx_mnt_id);
}

// Adds a message for each socket. Returns 0, or the number of an error.
static int list_sockets(int fd, ssize_t piece_size, Bytes *messages) {
  struct {
    struct nlmsghdr header;
    struct unix_diag_req body;
  } request = {
      {.nlmsg_len = sizeof request,
       .nlmsg_type = SOCK_DIAG_BY_FAMILY,
       .nlmsg_flags = NLM_F_REQUEST | NLM_F_DUMP},
      {.sdiag_family = AF_UNIX, .udiag_states = ~0u, .udiag_show = UDIAG_SHOW_NAME | UDIAG_SHOW_VFS},
  };
  if (send(fd, &request, sizeof request, 0) < 0) return errno;

  struct nlmsghdr *piece = stet_allocate((size_t)piece_size);
  for (;;) {
    ssize_t left = recv(fd, piece, (size_t)piece_size, MSG_TRUNC);
    if (left < 0 && errno == EINTR) continue;
    if (left < 0) return errno;
    if (left > piece_size) return EMSGSIZE;

    for (struct nlmsghdr *each = piece; NLMSG_OK(each, left); each = NLMSG_NEXT(each, left)) {
      if (each->nlmsg_type == NLMSG_DONE || each->nlmsg_type == NLMSG_ERROR) {
        int status = *(int *)NLMSG_DATA(each);
        return status < 0 ? -status : 0;
      }
      stet_append(messages, (const uint8_t *)each, NLMSG_ALIGN(each->nlmsg_len));
    }
  }
}

static StetOutcome kernel_unix_sockets(StetOutcome ok(Bytes result)) {
  int fd = socket(AF_NETLINK, SOCK_DGRAM | SOCK_CLOEXEC, NETLINK_SOCK_DIAG);
  if (fd < 0) return fail_with_errno(errno);

  // The kernel finds its place by counting, so it can skip a socket if another goes between two
  // pieces. So the list is cut in three ways. A piece is as large as the largest read so far, from
  // 8 to 32 KiB, which is why the sizes have to rise.
  static const ssize_t piece_sizes[] = {19 * 1024, 25 * 1024, 32 * 1024};
  Bytes messages = {0};
  for (size_t i = 0; i < sizeof piece_sizes / sizeof *piece_sizes; i++) {
    int error = list_sockets(fd, piece_sizes[i], &messages);
    if (error != 0) return close_and_fail(fd, error);
  }
  close(fd);
  return ok(messages);
}
