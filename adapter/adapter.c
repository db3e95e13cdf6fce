/* The driver's side of the protocol in DRIVERS.md. */
#include "adapter.h"

#include <stdio.h>
#include <stdlib.h>
#include <string.h>
#include <unistd.h>

enum { HEADER_SIZE = 9, BRANCHES_PER_STEP = 1024 };

typedef struct { uint8_t tag; uint32_t number, size; } header;

uint32_t device_block_size, device_block_count;
static FILE *to_command, *listing;

static uint32_t load_le32(const uint8_t *bytes) {
  return bytes[0] | bytes[1] << 8 | bytes[2] << 16 | (uint32_t)bytes[3] << 24;
}

static void store_le(uint8_t *bytes, uint64_t number, int size) {
  for (int i = 0; i < size; i++) bytes[i] = (uint8_t)(number >> 8 * i);
}

static uint8_t *allocate(uint32_t size) {
  uint8_t *bytes = calloc((size_t)size + 1, 1);
  if (!bytes) abort();
  return bytes;
}

static void send_message(uint8_t tag, uint32_t number, const void *payload, uint32_t size) {
  uint8_t bytes[HEADER_SIZE] = {tag};
  store_le(bytes + 1, number, 4);
  store_le(bytes + 5, size, 4);
  fwrite(bytes, 1, HEADER_SIZE, to_command);
  if (size > 0) fwrite(payload, 1, size, to_command);
  if (fflush(to_command) != 0) exit(1);
}

static void receive(void *bytes, uint32_t size) {
  if (fread(bytes, 1, size, stdin) != size) exit(0);
}

static header receive_header(void) {
  uint8_t bytes[HEADER_SIZE];
  receive(bytes, HEADER_SIZE);
  return (header){bytes[0], load_le32(bytes + 1), load_le32(bytes + 5)};
}

fs_status device_read(uint32_t block, void *contents) {
  send_message('r', block, NULL, 0);
  if (receive_header().tag != 'B') return FS_OTHER;
  receive(contents, device_block_size);
  return FS_OK;
}

fs_status device_write(uint32_t block, const void *contents) {
  send_message('w', block, contents, device_block_size);
  return receive_header().tag == 'B' ? FS_OK : FS_OTHER;
}

void listing_add(const char *name, uint32_t size) {
  fwrite(name, 1, size, listing);
  fputc(0, listing);
  send_message('s', 1, NULL, 0); /* An endless listing is stopped before it fills the memory. */
}

/* Code that's compiled with -fsanitize-coverage=trace-pc calls this at each branch, so a loop that
   never touches the device takes steps too. Don't compile this file with that flag. */
void __sanitizer_cov_trace_pc(void) {
  static uint32_t branches;
  if (to_command && ++branches % BRANCHES_PER_STEP == 0) send_message('s', 1, NULL, 0);
}

static void reply(fs_status status, const void *payload, uint32_t size) {
  if (status == FS_OK) send_message('k', 0, payload, size);
  else send_message('e', status, NULL, 0);
}

static void reply_with_listing(const char *path) {
  char *names;
  size_t size;
  listing = open_memstream(&names, &size);
  if (!listing) abort();
  fs_status status = fs_list(path);
  if (fclose(listing) != 0) abort();
  reply(status, names, size > UINT32_MAX ? UINT32_MAX : (uint32_t)size);
  free(names);
}

static void reply_with_size(const char *path) {
  uint64_t size = 0;
  uint8_t bytes[8];
  fs_status status = fs_size(path, &size);
  store_le(bytes, size, 8);
  reply(status, bytes, 8);
}

static void reply_with_contents(const char *path, uint32_t limit) {
  uint8_t *contents = allocate(limit);
  uint32_t size = 0;
  fs_status status = fs_read(path, contents, limit, &size);
  reply(status, contents, size < limit ? size : limit);
  free(contents);
}

static void perform(header request, const uint8_t *payload) {
  const char *path = (const char *)payload;
  uint32_t path_size = request.size > 0 ? (uint32_t)strlen(path) + 1 : 0;
  const uint8_t *contents = payload + path_size;
  uint32_t size = request.size - path_size;
  switch (request.tag) {
    case 'F': reply(fs_format(), NULL, 0); break;
    case 'M': reply(fs_mount(), NULL, 0); break;
    case 'U': reply(fs_unmount(), NULL, 0); break;
    case 'D': reply(fs_make_folder(path), NULL, 0); break;
    case 'C': reply(fs_create(path, contents, size), NULL, 0); break;
    case 'W': reply(fs_write(path, request.number, contents, size), NULL, 0); break;
    case 'X': reply(fs_remove(path), NULL, 0); break;
    case 'L': reply_with_listing(path); break;
    case 'S': reply_with_size(path); break;
    case 'R': reply_with_contents(path, request.number); break;
    default: abort();
  }
}

int main(void) {
  /* Whatever the file system prints goes to standard error, where it can't break the protocol. */
  to_command = fdopen(dup(STDOUT_FILENO), "w");
  if (!to_command || dup2(STDERR_FILENO, STDOUT_FILENO) < 0) abort();
  setvbuf(stdout, NULL, _IONBF, 0);

  uint8_t block_size[4];
  device_block_count = receive_header().number;
  receive(block_size, 4);
  device_block_size = load_le32(block_size);

  for (;;) {
    header request = receive_header();
    uint8_t *payload = allocate(request.size);
    receive(payload, request.size);
    perform(request, payload);
    free(payload);
  }
}
