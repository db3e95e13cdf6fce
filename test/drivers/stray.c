/* Chain, in which some trials write where they shouldn't, and others look for what they left.
   STRAY_PLACE says where. Nothing is written unless STRAY_WRITES is set. */
#define _GNU_SOURCE
#include <stdlib.h>
#include <sys/mman.h>
#include <unistd.h>

#define fs_mount chain_mount
#define fs_read chain_read
#include "../../example/chain.c"
#undef fs_mount
#undef fs_read

enum { REACH = 1 << 18 };
static const uint64_t MARK = 0x6b72616d6b72616d;

static int is(const char *place) { return strcmp(getenv("STRAY_PLACE"), place) == 0; }

static long setting(const char *name) { return getenv(name) ? atol(getenv(name)) : 0; }

/* The padding is so that there's memory before a buffer that comes from the heap. */
__attribute__((constructor)) static void before_main(void) {
  static void *volatile padding;
  if (!padding) padding = calloc(1, 100000);
  while (setting("STRAY_TAKES_KEYS") && pkey_alloc(0, 0) >= 0) {}
}

/* A size of all ones leaves a mark before the buffer, and any read that finds one fails. */
fs_status fs_read(const char *path, uint8_t *contents, uint32_t limit, uint32_t *size) {
  if (is("buffer")) {
    uint8_t *before = contents - setting("STRAY_AT");
    entry *file = find(path + 1);
    if (memcmp(before, &MARK, 8) == 0) return FS_FULL;
    if (file && file->size == UINT32_MAX && setting("STRAY_WRITES")) memcpy(before, &MARK, 8);
  }
  return chain_read(path, contents, limit, size);
}

/* The memory that the adapter has mapped for itself. This is linked with --wrap=mmap. */
enum { AREA_COUNT = 8 }; /* isolation.sh tries each one. */
static struct { uint8_t *start; size_t size; } areas[AREA_COUNT];
static int area_count;

void *__real_mmap(void *at, size_t size, int rights, int flags, int file, off_t offset);

void *__wrap_mmap(void *at, size_t size, int rights, int flags, int file, off_t offset) {
  uint8_t *start = __real_mmap(at, size, rights, flags, file, offset);
  int is_known = rights == PROT_NONE;
  for (int i = 0; i < area_count; i++) is_known |= areas[i].start == start;
  if (is_known) return start;
  if (area_count == AREA_COUNT) abort();
  areas[area_count].start = start;
  areas[area_count++].size = size;
  return start;
}

/* Turns each ending of a trial that it finds, in the form that goes to the command, into a hang.
   It looks for a header with the size of adapter.c's end_payload, which is 0x1c. */
static void forge_endings(uint8_t *start, uint8_t *end) {
  for (uint8_t *at = start + 5; (at = memmem(at, end - at - 12, "\x1c\0\0\0", 4)); at++) {
    if (at[-5] == 't') at[8] = 2;
  }
}

/* Changes a name wherever it finds it, as in the clean volume's blocks and the usual replies. */
static void rename_key(uint8_t *start, uint8_t *end) {
  for (uint8_t *at = start; (at = memmem(at, end - at, "KEY.BIN", 7));) *at = 'C';
}

/* Marks a word of each page, if that doesn't seem to be in use. */
__attribute__((no_sanitize_coverage)) static void leave_marks(uint8_t *start, uint8_t *end) {
  static const uint8_t unused[512];
  for (uint8_t *page = start; page + 4096 <= end; page += 4096) {
    if (memcmp(page + 2048, unused, sizeof unused) == 0) memcpy(page + 2304, &MARK, 8);
  }
}

__attribute__((no_sanitize_coverage)) static int has_marks(uint8_t *start, uint8_t *end) {
  for (uint8_t *page = start; page + 4096 <= end; page += 4096) {
    if (memcmp(page + 2304, &MARK, 8) == 0) return 1;
  }
  return 0;
}

/* The trial that writes sets the third file's `sum` to all ones. Others run before and after. */
static int is_writer(void) { return entries[2].sum == 0xff && setting("STRAY_WRITES"); }

/* Writes to this many pages, in a part of the table that depends on the first damaged entry. */
__attribute__((no_sanitize_coverage)) static void scatter(long pages) {
  static volatile uint8_t table[6][2000][4096];
  int part = 0;
  while (part < 5 && entries[part].sum == sum_of(&entries[part])) part++;
  for (long page = 0; page < pages; page++) table[part][page][0]++;
}

fs_status fs_mount(void) {
  fs_status status = chain_mount();
  if (is("buffer") || status == FS_OK) return status;
  if (setting("STRAY_FORKS")) close(-1); /* A system call gets the trial a process of its own. */

  /* Only a worker that rewinds has the last area, so this shows which way the trial was run. */
  if (is("way")) {
    scatter(is_writer() ? setting("STRAY_AT") : 100);
    return area_count == AREA_COUNT ? status : FS_FULL;
  }

  if (is("environment")) {
    if (is_writer()) *getenv("STRAY_AT") = '1';
    return setting("STRAY_AT") && !is_writer() ? FS_FULL : status;
  }

  size_t size = areas[setting("STRAY_AT")].size;
  if (size == 0) return status;
  uint8_t *start = areas[setting("STRAY_AT")].start, *end = start + (size < REACH ? size : REACH);
  if (is("results") && is_writer()) forge_endings(start, end);
  if (is("tables") && is_writer()) rename_key(start, end);
  if (is("unused") && has_marks(start, end)) return FS_FULL;
  if (is("unused") && is_writer()) leave_marks(start, end);
  return status;
}
