/* Chain, which halts if the device's last byte is one of the modes below. That's 0 on a clean
   volume. The mode says when it halts, and HALT_BY says how. */
#include <assert.h>
#include <signal.h>
#include <stdlib.h>

#define fs_mount chain_mount
#define fs_unmount chain_unmount
#define fs_read chain_read
#include "../../example/chain.c"
#undef fs_mount
#undef fs_unmount
#undef fs_read

enum { FIRST_MOUNT = 1, FIRST_UNMOUNT, SECOND_MOUNT, LAST_UNMOUNT, AFTER_LYING, AFTER_STRAYING };

static int mode, moment;

static void halt(void) {
  const char *how = getenv("HALT_BY");
  if (strcmp(how, "exit") == 0) exit(134);
  if (strcmp(how, "kill") == 0) raise(SIGKILL);
  if (strcmp(how, "fault") == 0) *(volatile int *)(uintptr_t)(mode == 0) = 0;
  assert(mode == 0);
}

fs_status fs_mount(void) {
  uint8_t block[1024];
  device_read(device_block_count - 1, block);
  mode = block[1023];
  if (mode == AFTER_STRAYING) device_read(device_block_count, block), halt();
  if (mode == ++moment) halt();
  return chain_mount();
}

fs_status fs_unmount(void) {
  if (mode == ++moment || mode == AFTER_LYING) halt();
  return chain_unmount();
}

fs_status fs_read(const char *path, uint8_t *contents, uint32_t limit, uint32_t *size) {
  fs_status status = chain_read(path, contents, limit, size);
  if (mode == AFTER_LYING) contents[0] ^= 1;
  return status;
}
