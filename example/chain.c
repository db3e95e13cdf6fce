/* Chain, a flat file system in the manner of FAT, as an example of a supplied driver. Like much
   firmware, it keeps its tables in memory and believes them, so there's plenty to find. Its
   structures are the machine's own, and chain.layout takes those to be little-endian. */
#include <string.h>

#include "../adapter/adapter.h"

enum { BLOCK_SIZE = 1024, BLOCKS = 256, ENTRIES = 32, MAGIC = 0x4e494843 };
enum { FREE = 0, LAST = 1 }; /* The links that aren't a block's number. */

#define TRY(call) do { fs_status status = (call); if (status != FS_OK) return status; } while (0)

typedef struct { uint32_t first, size; char name[23]; uint8_t sum; } entry;

static struct { uint32_t magic, links, entries; uint8_t unused[BLOCK_SIZE - 12]; } header;
static uint32_t links[BLOCKS];
static entry entries[ENTRIES];

static uint8_t sum_of(const entry *file) {
  uint8_t sum = 0;
  for (size_t i = 0; i < sizeof *file - 1; i++) sum += ((const uint8_t *)file)[i];
  return sum;
}

static entry *find(const char *name) {
  for (entry *file = entries; file < entries + ENTRIES; file++) {
    if (strncmp(file->name, name, sizeof file->name) == 0) return file;
  }
  return NULL;
}

static fs_status allocate(uint32_t *link) {
  for (uint32_t block = 0; block < BLOCKS; block++) {
    if (links[block] != FREE) continue;
    links[block] = LAST;
    *link = block;
    return FS_OK;
  }
  return FS_FULL;
}

fs_status fs_format(void) {
  header.magic = MAGIC;
  header.links = 1;
  header.entries = 2;
  links[0] = links[1] = links[2] = LAST;
  TRY(device_write(0, &header));
  return fs_unmount();
}

fs_status fs_mount(void) {
  TRY(device_read(0, &header));
  if (header.magic != MAGIC) return FS_DAMAGED;
  TRY(device_read(header.links, links));
  TRY(device_read(header.entries, entries));
  for (int i = 0; i < ENTRIES; i++) {
    if (entries[i].sum != sum_of(&entries[i])) return FS_DAMAGED;
  }
  return FS_OK;
}

fs_status fs_unmount(void) {
  for (int i = 0; i < ENTRIES; i++) entries[i].sum = sum_of(&entries[i]);
  TRY(device_write(header.links, links));
  return device_write(header.entries, entries);
}

fs_status fs_make_folder(const char *path) {
  (void)path;
  return FS_OTHER;
}

fs_status fs_create(const char *path, const uint8_t *contents, uint32_t size) {
  entry *file = find("");
  if (!file) return FS_FULL;
  *file = (entry){.first = LAST};
  strncpy(file->name, path + 1, sizeof file->name - 1);
  return fs_write(path, 0, contents, size);
}

fs_status fs_write(const char *path, uint32_t at, const uint8_t *contents, uint32_t size) {
  entry *file = find(path + 1);
  if (!file) return FS_MISSING;
  uint32_t end = at + size, *link = &file->first;
  for (uint32_t start = 0; start < end; start += BLOCK_SIZE, link = &links[*link]) {
    if (*link == LAST) TRY(allocate(link));
    uint32_t from = at > start ? at : start;
    uint32_t to = end < start + BLOCK_SIZE ? end : start + BLOCK_SIZE;
    if (from >= to) continue;
    uint8_t buffer[BLOCK_SIZE];
    TRY(device_read(*link, buffer));
    memcpy(buffer + (from - start), contents + (from - at), to - from);
    TRY(device_write(*link, buffer));
  }
  if (end > file->size) file->size = end;
  return FS_OK;
}

fs_status fs_remove(const char *path) {
  entry *file = find(path + 1);
  if (!file) return FS_MISSING;
  for (uint32_t block = file->first, next; block != LAST; block = next) {
    next = links[block];
    links[block] = FREE;
  }
  *file = (entry){0};
  return FS_OK;
}

fs_status fs_list(const char *path) {
  if (strcmp(path, "/") != 0) return FS_MISSING;
  for (entry *file = entries; file < entries + ENTRIES; file++) {
    if (file->name[0]) listing_add(file->name, (uint32_t)strnlen(file->name, sizeof file->name));
  }
  return FS_OK;
}

fs_status fs_size(const char *path, uint64_t *size) {
  entry *file = find(path + 1);
  if (!file) return FS_MISSING;
  *size = file->size;
  return FS_OK;
}

fs_status fs_read(const char *path, uint8_t *contents, uint32_t limit, uint32_t *size) {
  entry *file = find(path + 1);
  if (!file) return FS_MISSING;
  *size = file->size < limit ? file->size : limit;
  for (uint32_t at = 0, block = file->first; at < *size; at += BLOCK_SIZE, block = links[block]) {
    uint8_t buffer[BLOCK_SIZE];
    TRY(device_read(block, buffer));
    memcpy(contents + at, buffer, *size - at < BLOCK_SIZE ? *size - at : BLOCK_SIZE);
  }
  return FS_OK;
}
