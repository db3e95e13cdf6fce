/* Chain, with a box of fields in two blocks that it doesn't use. As it first mounts, it looks at
   the whole device and says what it was given: "damaged" for one wrong field whose checksums match,
   "full" for one whose checksums are stale, and a crash for anything else.

   With WITNESS_WORK, a damaged box makes it take five more steps of that kind, and carry on. */
#include <stdlib.h>
#include <unistd.h>

#define fs_mount chain_mount
#define fs_unmount chain_unmount
#include "../../example/chain.c"
#undef fs_mount
#undef fs_unmount

void __sanitizer_cov_trace_pc(void);

enum { HASH_BLOCK = 253, BOX_BLOCK = 254, BOX_AT = BLOCK_SIZE - 7 };
enum { INNER = 2, BODY = 4, HEAD = 10, OUTER = 11 };

/* As witness.layout has them. */
static const struct { int at, size, mask, is_checksum; } fields[] = {
  {0, 1, 0x07}, {0, 1, 0x30}, {1, 1, 0xff}, {BODY, 2, 0xff}, {BODY + 2, 4, 0xff}, {13, 3, 0xff},
  {INNER, 1, 0xff, 1}, {HEAD, 1, 0xff, 1}, {OUTER, 2, 0xff, 1},
};

static uint8_t sum8(const uint8_t *bytes, int size) {
  uint8_t sum = 0;
  while (size-- > 0) sum += bytes[size];
  return sum;
}

static uint8_t inner_sum(const uint8_t *box) { return sum8(box + BODY, box[0] & 7); }

static uint16_t outer_crc(const uint8_t *box) {
  uint16_t crc = (uint16_t)(box[INNER] << 8);
  for (int bit = 0; bit < 8; bit++) crc = (uint16_t)(crc << 1 ^ (crc >> 15 ? 0x1021 : 0));
  return crc;
}

static void fill_box_blocks(uint8_t *blocks) {
  for (int at = 0; at < 2 * BLOCK_SIZE; at++) blocks[at] = (uint8_t)(37 * at + 1);
  uint8_t *box = blocks + BOX_AT;
  box[0] = 0xde; /* Its length is 6, and one more takes in `head`. */
  box[HEAD] = sum8(box, 2);
  box[INNER] = inner_sum(box);
  box[OUTER] = (uint8_t)outer_crc(box);
  box[OUTER + 1] = (uint8_t)(outer_crc(box) >> 8);
}

static uint64_t hash_of_the_rest(void) {
  uint64_t hash = 0, words[BLOCK_SIZE / 8];
  for (uint32_t block = 0; block < HASH_BLOCK; block++) {
    if (device_read(block, words) != FS_OK) abort();
    for (int i = 0; i < BLOCK_SIZE / 8; i++) hash = hash * 1000003 + words[i];
  }
  return hash;
}

fs_status fs_unmount(void) {
  uint8_t blocks[2 * BLOCK_SIZE];
  fill_box_blocks(blocks);
  TRY(chain_unmount());
  TRY(device_write(HASH_BLOCK, (uint64_t[BLOCK_SIZE / 8]){hash_of_the_rest()}));
  TRY(device_write(BOX_BLOCK, blocks));
  return device_write(BOX_BLOCK + 1, blocks + BLOCK_SIZE);
}

static fs_status judge(uint8_t *blocks, const uint8_t *clean) {
  uint8_t *box = blocks + BOX_AT;
  int wrong_checksums = (box[INNER] != inner_sum(box)) + (box[HEAD] != sum8(box, 2)) +
                        ((box[OUTER] | box[OUTER + 1] << 8) != outer_crc(box));

  /* Putting each field back has to give the clean blocks. */
  int changed[2] = {0, 0};
  for (size_t i = 0; i < sizeof fields / sizeof *fields; i++) {
    int differences = 0;
    for (int at = fields[i].at; at < fields[i].at + fields[i].size; at++) {
      int bits = (box[at] ^ clean[BOX_AT + at]) & fields[i].mask;
      differences |= bits;
      box[at] ^= (uint8_t)bits;
    }
    changed[fields[i].is_checksum] += differences != 0;
  }
  if (memcmp(blocks, clean, 2 * BLOCK_SIZE) != 0 || changed[0] > 1) abort();

  /* If no other field is damaged, then a checksum is. */
  if (wrong_checksums == 1 - changed[0]) return FS_DAMAGED;
  if (changed[0] + changed[1] != 1) abort();
  return FS_FULL;
}

static void take_a_step(const char *kind) {
  static uint8_t block[BLOCK_SIZE];
  if (strcmp(kind, "read") == 0) device_read(0, block);
  if (strcmp(kind, "write") == 0) device_write(HASH_BLOCK, block);
  if (strcmp(kind, "stray") == 0) device_read(BLOCKS, block);
  if (strcmp(kind, "branch") == 0) for (int i = 0; i < 1024; i++) __sanitizer_cov_trace_pc();
}

fs_status fs_mount(void) {
  static int has_looked;
  if (has_looked++ || header.magic == MAGIC) return chain_mount(); /* It may have just formatted. */

  uint64_t hash[BLOCK_SIZE / 8];
  uint8_t blocks[2 * BLOCK_SIZE], clean[2 * BLOCK_SIZE];
  TRY(device_read(HASH_BLOCK, hash));
  if (hash[0] != hash_of_the_rest()) abort();
  TRY(device_read(BOX_BLOCK, blocks));
  TRY(device_read(BOX_BLOCK + 1, blocks + BLOCK_SIZE));
  fill_box_blocks(clean);
  if (memcmp(blocks, clean, sizeof clean) == 0) return chain_mount();

#if defined(__linux__) && defined(__x86_64__)
  /* The command runs a trial again if it doesn't believe a batch, which would hide a mistake. */
  if (!getenv("CORRUPT_BATCH") && !getenv("WITNESS_IS_PLAIN")) abort();
#endif

  if (getenv("WITNESS_FORKS")) close(-1); /* A system call gets the trial a process of its own. */
  if (!getenv("WITNESS_WORK")) return judge(blocks, clean);
  for (int i = 0; i < 5; i++) take_a_step(getenv("WITNESS_WORK"));
  return chain_mount();
}
