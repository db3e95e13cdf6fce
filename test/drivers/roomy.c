/* A driver with room for the largest recipes. It keeps its paths in a hash table, and saves them at
   unmount. The first byte of the device is a mode, which is 0 on a clean volume. */
#include <stdlib.h>
#include <string.h>

#include "../../adapter/adapter.h"

enum { BLOCK_SIZE = 4096, SLOTS = 1 << 15 };
enum { SOUND, REFUSES_CHANGES, REFUSES_EVERY_OTHER, FAILS_TO_SAVE, DROPS_CHANGES };

typedef struct entry {
  struct { char path[300]; uint32_t size, exists; } saved;
  uint8_t *bytes;
  struct entry *first_child, *sibling;
} entry;

static entry *slots[SLOTS];
static uint8_t mode, block[BLOCK_SIZE];
static uint32_t change_count;
static uint64_t position;

/* Adds the path if it's new, as one that doesn't exist. */
static entry *find(const char *path) {
  uint32_t hash = 0;
  for (const char *c = path; *c; c++) hash = (hash + (uint8_t)*c) * 2654435761u;
  for (hash >>= 17; slots[hash]; hash = (hash + 1) % SLOTS) {
    if (strcmp(slots[hash]->saved.path, path) == 0) return slots[hash];
  }

  entry *made = slots[hash] = calloc(1, sizeof(entry));
  strcpy(made->saved.path, path);
  if (*path) {
    char folder[sizeof made->saved.path];
    *strrchr(strcpy(folder, path), '/') = 0;
    entry *parent = find(folder);
    made->sibling = parent->first_child;
    parent->first_child = made;
  }
  return made;
}

/* Saves or loads the next bytes of the device. */
static void transfer(void *bytes, uint32_t size, int saves) {
  for (uint8_t *byte = bytes; size-- > 0; byte++) {
    if (!saves && position % BLOCK_SIZE == 0) device_read(position / BLOCK_SIZE, block);
    if (saves) block[position % BLOCK_SIZE] = *byte;
    else *byte = block[position % BLOCK_SIZE];
    if (++position % BLOCK_SIZE == 0 && saves) device_write(position / BLOCK_SIZE - 1, block);
  }
}

fs_status fs_format(void) { return FS_OK; }

fs_status fs_mount(void) {
  device_read(0, block);
  mode = block[0];
  for (int i = 0; i < SLOTS; i++) {
    if (slots[i]) slots[i]->saved.exists = 0;
  }

  position = BLOCK_SIZE;
  for (entry next; transfer(&next.saved, sizeof next.saved, 0), next.saved.exists;) {
    entry *loaded = find(next.saved.path);
    loaded->saved = next.saved;
    loaded->bytes = realloc(loaded->bytes, next.saved.size + 1);
    transfer(loaded->bytes, next.saved.size, 0);
  }
  return FS_OK;
}

fs_status fs_unmount(void) {
  if (mode == FAILS_TO_SAVE) return FS_DAMAGED;
  if (mode == DROPS_CHANGES) return FS_OK;
  position = BLOCK_SIZE;
  for (int i = 0; i < SLOTS; i++) {
    if (!slots[i] || !slots[i]->saved.exists) continue;
    transfer(&slots[i]->saved, sizeof slots[i]->saved, 1);
    transfer(slots[i]->bytes, slots[i]->saved.size, 1);
  }

  static uint8_t end[2 * BLOCK_SIZE];
  transfer(end, sizeof end, 1);
  return FS_OK;
}

static int refuses(void) {
  return mode == REFUSES_CHANGES || (mode == REFUSES_EVERY_OTHER && change_count++ % 2 == 0);
}

static fs_status put(entry *file, uint32_t at, const uint8_t *contents, uint32_t size) {
  if (at + size > file->saved.size) {
    file->bytes = realloc(file->bytes, at + size);
    memset(file->bytes + file->saved.size, 0, at + size - file->saved.size);
    file->saved.size = at + size;
  }
  if (size > 0) memcpy(file->bytes + at, contents, size);
  return FS_OK;
}

fs_status fs_make_folder(const char *path) { return fs_create(path, NULL, 0); }

fs_status fs_create(const char *path, const uint8_t *contents, uint32_t size) {
  if (refuses()) return FS_DAMAGED;
  entry *file = find(path);
  file->saved.exists = 1;
  file->saved.size = 0;
  return put(file, 0, contents, size);
}

fs_status fs_write(const char *path, uint32_t at, const uint8_t *contents, uint32_t size) {
  if (refuses()) return FS_DAMAGED;
  return find(path)->saved.exists ? put(find(path), at, contents, size) : FS_MISSING;
}

fs_status fs_remove(const char *path) {
  if (refuses()) return FS_DAMAGED;
  find(path)->saved.exists = 0;
  return FS_OK;
}

fs_status fs_list(const char *path) {
  entry *folder = find(path[1] ? path : "");
  if (path[1] && !folder->saved.exists) return FS_MISSING;
  for (entry *child = folder->first_child; child; child = child->sibling) {
    const char *name = strrchr(child->saved.path, '/') + 1;
    if (child->saved.exists) listing_add(name, (uint32_t)strlen(name));
  }
  return FS_OK;
}

fs_status fs_size(const char *path, uint64_t *size) {
  *size = find(path)->saved.size;
  return find(path)->saved.exists ? FS_OK : FS_MISSING;
}

fs_status fs_read(const char *path, uint8_t *contents, uint32_t limit, uint32_t *size) {
  entry *file = find(path);
  if (!file->saved.exists) return FS_MISSING;
  *size = file->saved.size < limit ? file->saved.size : limit;
  if (*size > 0) memcpy(contents, file->bytes, *size);
  return FS_OK;
}
