/* Flash, a file system with no tables, as a second example. Every block ends with a tag that says
   whose it is, and mounting reads them all. flash.layout takes the tags to be little-endian. */
#include <stddef.h>
#include <string.h>

#include "../adapter/adapter.h"

enum { BLOCK_SIZE = 4096, MAX_BLOCKS = 4096, MAX_FILES = 64, PATH_SIZE = 32 };
enum { FREE = 0, FOLDER = 1 };

#define TRY(call) do { fs_status status = (call); if (status != FS_OK) return status; } while (0)

/* A file's block 0 has its path, and its contents start in block 1. Owners count from 1. */
typedef struct { uint16_t owner, position, used, flags; uint32_t crc; } tag;
enum { DATA_SIZE = BLOCK_SIZE - sizeof(tag) };
typedef struct { uint8_t data[DATA_SIZE]; tag tag; } page;

static tag tags[MAX_BLOCKS];
static struct { char path[PATH_SIZE]; uint32_t size; } files[MAX_FILES];

static uint32_t crc_of(const tag *of) {
  uint32_t crc = 0xffffffff;
  for (size_t i = 0; i < offsetof(tag, crc); i++) {
    crc ^= ((const uint8_t *)of)[i];
    for (int bit = 0; bit < 8; bit++) crc = crc >> 1 ^ (0xedb88320 & -(crc & 1));
  }
  return ~crc;
}

static fs_status store(uint32_t block, page *contents) {
  contents->tag.crc = crc_of(&contents->tag);
  tags[block] = contents->tag;
  return device_write(block, contents);
}

static void clear(page *contents, uint16_t owner, uint16_t position) {
  memset(contents->data, 0xff, DATA_SIZE);
  contents->tag = (tag){.owner = owner, .position = position};
}

static fs_status erase(uint32_t block) {
  page blank;
  clear(&blank, FREE, 0);
  return store(block, &blank);
}

static int find_block(uint32_t owner, uint32_t position) {
  for (uint32_t block = 0; block < device_block_count; block++) {
    if (tags[block].owner != owner) continue;
    if (owner == FREE || tags[block].position == position) return (int)block;
  }
  return -1;
}

static uint16_t find_file(const char *path) {
  for (uint16_t file = 1; file < MAX_FILES; file++) {
    if (strncmp(files[file].path, path, PATH_SIZE) == 0) return file;
  }
  return FREE;
}

fs_status fs_format(void) {
  if (device_block_size != BLOCK_SIZE || device_block_count > MAX_BLOCKS) return FS_OTHER;
  for (uint32_t block = 0; block < device_block_count; block++) TRY(erase(block));
  return FS_OK;
}

fs_status fs_mount(void) {
  memset(files, 0, sizeof files);
  for (uint32_t block = 0; block < device_block_count; block++) {
    page contents;
    TRY(device_read(block, &contents));
    tag found = tags[block] = contents.tag;
    if (found.crc != crc_of(&found) || found.owner >= MAX_FILES) return FS_DAMAGED;
    if (found.owner == FREE) continue;
    if (found.position == 0) memcpy(files[found.owner].path, contents.data, PATH_SIZE - 1);
    else files[found.owner].size += found.used;
  }
  return FS_OK;
}

fs_status fs_unmount(void) { return FS_OK; }

static fs_status add_file(const char *path, uint16_t flags) {
  uint16_t file = find_file("");
  int block = find_block(FREE, 0);
  if (!file || block < 0) return FS_FULL;
  strncpy(files[file].path, path, PATH_SIZE - 1);
  files[file].size = 0;

  page first;
  clear(&first, file, 0);
  first.tag.flags = flags;
  memcpy(first.data, files[file].path, PATH_SIZE);
  return store(block, &first);
}

fs_status fs_make_folder(const char *path) { return add_file(path, FOLDER); }

fs_status fs_create(const char *path, const uint8_t *contents, uint32_t size) {
  TRY(add_file(path, 0));
  return fs_write(path, 0, contents, size);
}

fs_status fs_write(const char *path, uint32_t at, const uint8_t *contents, uint32_t size) {
  uint16_t file = find_file(path);
  if (!file) return FS_MISSING;
  for (uint32_t end = at + size, piece; at < end; at += piece, contents += piece) {
    uint32_t position = 1 + at / DATA_SIZE, offset = at % DATA_SIZE;
    piece = end - at < DATA_SIZE - offset ? end - at : DATA_SIZE - offset;
    page changed;
    int block = find_block(file, position);
    if (block >= 0) TRY(device_read(block, &changed));
    else if ((block = find_block(FREE, 0)) >= 0) clear(&changed, file, position);
    else return FS_FULL;
    memcpy(changed.data + offset, contents, piece);
    if (offset + piece > changed.tag.used) changed.tag.used = offset + piece;
    TRY(store(block, &changed));
  }
  if (at > files[file].size) files[file].size = at;
  return FS_OK;
}

fs_status fs_remove(const char *path) {
  uint16_t file = find_file(path);
  if (!file) return FS_MISSING;
  for (uint32_t block = 0; block < device_block_count; block++) {
    if (tags[block].owner == file) TRY(erase(block));
  }
  memset(&files[file], 0, sizeof files[file]);
  return FS_OK;
}

fs_status fs_list(const char *path) {
  size_t size = strcmp(path, "/") == 0 ? 0 : strlen(path);
  if (size > 0) {
    uint16_t folder = find_file(path);
    if (!folder) return FS_MISSING;
    int first = find_block(folder, 0);
    if (first < 0 || !(tags[first].flags & FOLDER)) return FS_OTHER;
  }
  for (int file = 1; file < MAX_FILES; file++) {
    const char *other = files[file].path, *name = other + size + 1;
    if (strncmp(other, path, size) != 0 || other[size] != '/' || strchr(name, '/')) continue;
    listing_add(name, (uint32_t)strlen(name));
  }
  return FS_OK;
}

fs_status fs_size(const char *path, uint64_t *size) {
  uint16_t file = find_file(path);
  if (!file) return FS_MISSING;
  *size = files[file].size;
  return FS_OK;
}

fs_status fs_read(const char *path, uint8_t *contents, uint32_t limit, uint32_t *size) {
  uint16_t file = find_file(path);
  if (!file) return FS_MISSING;
  *size = files[file].size < limit ? files[file].size : limit;
  for (uint32_t at = 0; at < *size; at += DATA_SIZE) {
    int block = find_block(file, 1 + at / DATA_SIZE);
    if (block < 0) return FS_DAMAGED;
    page found;
    TRY(device_read(block, &found));
    memcpy(contents + at, found.data, *size - at < DATA_SIZE ? *size - at : DATA_SIZE);
  }
  return FS_OK;
}
