/* Chain, in which some trials write where they shouldn't, and others look for what they left.
   STRAY_PLACE says where. Nothing is written unless STRAY_WRITES is set. */
#include <stdlib.h>

#define fs_read chain_read
#include "../example/chain.c"
#undef fs_read

static const uint64_t MARK = 0x6b72616d6b72616d;

static int is(const char *place) { return strcmp(getenv("STRAY_PLACE"), place) == 0; }

static long setting(const char *name) { return getenv(name) ? atol(getenv(name)) : 0; }

/* So that there's memory before a buffer that comes from the heap. */
__attribute__((constructor)) static void before_main(void) {
  static void *volatile padding;
  if (!padding) padding = calloc(1, 100000);
}

/* A size of all ones leaves a mark before the buffer, and any read that finds one fails. */
fs_status fs_read(const char *path, uint8_t *contents, uint32_t limit, uint32_t *size) {
  if (is("buffer")) {
    uint8_t *before = contents - setting("STRAY_AT");
    entry *file = find(path + 1);
    if (memcmp(before, &MARK, 8) == 0) return FS_FULL;
    if (file && file->size == UINT32_MAX && setting("STRAY_WRITES")) memcpy(before, &MARK, 8);
  }
  return chain_read(path, contents, limit, size);
}
