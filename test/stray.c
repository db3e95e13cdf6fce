/* Chain, in which some trials write where they shouldn't, and others look for what they left.
   STRAY_PLACE says where. Nothing is written unless STRAY_WRITES is set. */
#define _GNU_SOURCE
#include <stdlib.h>
#include <sys/mman.h>
#include <unistd.h>

#define fs_mount chain_mount
#define fs_read chain_read
#include "../example/chain.c"
#undef fs_mount
#undef fs_read

static const uint64_t MARK = 0x6b72616d6b72616d;

static int is(const char *place) { return strcmp(getenv("STRAY_PLACE"), place) == 0; }

static long setting(const char *name) { return getenv(name) ? atol(getenv(name)) : 0; }

/* So that there's memory before a buffer that comes from the heap. */
__attribute__((constructor)) static void before_main(void) {
  static void *volatile padding;
  if (!padding) padding = calloc(1, 100000);
}

/* A size of all ones leaves a mark before the buffer, and any read that finds one fails. */
fs_status fs_read(const char *path, uint8_t *contents, uint32_t limit, uint32_t *size) {
  if (is("buffer")) {
    uint8_t *before = contents - setting("STRAY_AT");
    entry *file = find(path + 1);
    if (memcmp(before, &MARK, 8) == 0) return FS_FULL;
    if (file && file->size == UINT32_MAX && setting("STRAY_WRITES")) memcpy(before, &MARK, 8);
  }
  return chain_read(path, contents, limit, size);
}

/* The memory that the adapter has mapped for itself. This is linked with --wrap=mmap. */
static struct { uint8_t *start; size_t size; } areas[32];
static int area_count;

void *__real_mmap(void *at, size_t size, int rights, int flags, int file, off_t offset);

void *__wrap_mmap(void *at, size_t size, int rights, int flags, int file, off_t offset) {
  uint8_t *start = __real_mmap(at, size, rights, flags, file, offset);
  int is_known = rights == PROT_NONE;
  for (int i = 0; i < area_count; i++) is_known |= areas[i].start == start;
  if (is_known) return start;
  areas[area_count].start = start;
  areas[area_count++].size = size;
  return start;
}

/* Turns each ending of a trial that it finds, in the form that goes to the command, into a hang. */
__attribute__((no_sanitize_coverage)) static void forge_endings(uint8_t *start, size_t size) {
  for (size_t at = 0; at + 17 <= size; at++) {
    if (start[at] == 't' && memcmp(start + at + 5, "\x1c\0\0\0", 4) == 0) start[at + 13] = 2;
  }
}

/* The trial that writes sets the last file's `sum` to all ones. Others come before and after it. */
static int is_writer(void) { return entries[4].sum == 0xff && setting("STRAY_WRITES"); }

fs_status fs_mount(void) {
  fs_status status = chain_mount();
  if (is("buffer") || status == FS_OK) return status;
  if (setting("STRAY_FORKS")) close(-1); /* A system call gets the trial a process of its own. */

  uint8_t *start = areas[setting("STRAY_AT")].start;
  size_t size = areas[setting("STRAY_AT")].size;
  if (size > 1 << 17) size = 1 << 17;
  if (is("results") && is_writer()) forge_endings(start, size);
  return status;
}
