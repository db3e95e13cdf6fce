/* Chain, whose mount takes STACK_UNIT bytes of stack for each one that the header's first unused
   byte counts. That's 0 on a clean volume. */
#include <stdlib.h>

#define fs_mount chain_mount
#include "../../example/chain.c"
#undef fs_mount

fs_status fs_mount(void) {
  TRY(chain_mount());
  volatile uint8_t cache[1 + atol(getenv("STACK_UNIT")) * header.unused[0]];
  for (size_t at = 0; at < sizeof cache; at += 4096) cache[at] = 0;

  /* A rewound trial's stack is far from the environment, which is at the top of the usual one. */
  const char *asked = getenv("STACK_SHOWS_WAY");
  if (asked && header.unused[0] && (uintptr_t)asked - (uintptr_t)cache > 1 << 24) return FS_DAMAGED;
  return FS_OK;
}
