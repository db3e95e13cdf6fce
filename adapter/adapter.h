/* Makes a driver program from a file system that's written in C. Define the fs_ functions, and
   link them with adapter.c. DRIVERS.md says what each one has to do. */
#ifndef ADAPTER_H
#define ADAPTER_H

#include <stdint.h>

typedef enum { FS_OK, FS_DAMAGED, FS_MISSING, FS_FULL, FS_OTHER } fs_status;

/* The adapter provides these. An access fails with FS_OTHER if there's no such block. */
extern uint32_t device_block_size, device_block_count;
fs_status device_read(uint32_t block, void *contents);
fs_status device_write(uint32_t block, const void *contents);
void listing_add(const char *name, uint32_t size);

/* The file system provides these. */
fs_status fs_format(void);
fs_status fs_mount(void);
fs_status fs_unmount(void);
fs_status fs_make_folder(const char *path);
fs_status fs_create(const char *path, const uint8_t *contents, uint32_t size);
fs_status fs_write(const char *path, uint32_t at, const uint8_t *contents, uint32_t size);
fs_status fs_remove(const char *path);
fs_status fs_list(const char *path); /* Calls listing_add for each name. */
fs_status fs_size(const char *path, uint64_t *size);
fs_status fs_read(const char *path, uint8_t *contents, uint32_t limit, uint32_t *size);

#endif
