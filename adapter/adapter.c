/* The driver's side of the protocol in DRIVERS.md. On Linux it also runs batches, in which the
   device is in this process, and a block costs a copy and not a round trip. src/batch.stet is the
   other side of those, and lists their messages. */
#if defined(__GNUC__) && !defined(__clang__) && !defined(__OPTIMIZE__)
#pragma GCC optimize("O2", "inline", "omit-frame-pointer") /* It's called at every branch. */
#endif

#ifndef _GNU_SOURCE
#define _GNU_SOURCE
#endif

#include "adapter.h"

#include <stdbool.h>
#include <stdio.h>
#include <stdlib.h>
#include <string.h>
#include <unistd.h>

#if defined(__linux__) && defined(__LP64__) && __BYTE_ORDER__ == __ORDER_LITTLE_ENDIAN__
#define HAS_BATCHES
#include <errno.h>
#include <signal.h>
#include <stdatomic.h>
#include <sys/mman.h>
#include <sys/prctl.h>
#include <sys/stat.h>
#include <sys/wait.h>
#endif

#if defined(PR_SET_SYSCALL_USER_DISPATCH) && defined(__x86_64__) && defined(__GLIBC__)
#define HAS_REWINDING
#include <sys/resource.h>
#include <ucontext.h>
#if __has_include(<sys/rseq.h>)
#include <sys/rseq.h>
#endif
#endif

enum { HEADER_SIZE = 9, BRANCHES_PER_STEP = 1024 };

typedef struct { uint8_t tag; uint32_t number, size; } header;

uint32_t device_block_size, device_block_count;
static FILE *to_command, *listing;
static uint32_t branches;

/* Where the file system's requests go: to the command, or to a batch's own device. */
typedef struct {
  fs_status (*read)(uint32_t block, void *contents);
  fs_status (*write)(uint32_t block, const void *contents);
  void (*step)(void);
  void (*reply)(fs_status status, const void *payload, uint32_t size);
  uint8_t *(*allocate)(uint32_t size); /* Gives that many zeros, and one more. */
  void (*release)(void *bytes);
} channel;

/* Messages */

static uint32_t load_le32(const uint8_t *bytes) {
  return bytes[0] | bytes[1] << 8 | bytes[2] << 16 | (uint32_t)bytes[3] << 24;
}

static void store_le(uint8_t *bytes, uint64_t number, int size) {
  for (int i = 0; i < size; i++) bytes[i] = (uint8_t)(number >> 8 * i);
}

static uint8_t *allocate(uint32_t size) {
  uint8_t *bytes = calloc((size_t)size + 1, 1);
  if (!bytes) abort();
  return bytes;
}

/* Returns where the header ends. */
static uint8_t *store_header(uint8_t *bytes, uint8_t tag, uint32_t number, uint32_t size) {
  bytes[0] = tag;
  store_le(bytes + 1, number, 4);
  store_le(bytes + 5, size, 4);
  return bytes + HEADER_SIZE;
}

static void send_message(uint8_t tag, uint32_t number, const void *payload, uint32_t size) {
  uint8_t bytes[HEADER_SIZE];
  store_header(bytes, tag, number, size);
  fwrite(bytes, 1, HEADER_SIZE, to_command);
  if (size > 0) fwrite(payload, 1, size, to_command);
  if (fflush(to_command) != 0) exit(1);
}

static void receive(void *bytes, uint32_t size) {
  if (fread(bytes, 1, size, stdin) != size) exit(0);
}

static header receive_header(void) {
  uint8_t bytes[HEADER_SIZE];
  receive(bytes, HEADER_SIZE);
  return (header){bytes[0], load_le32(bytes + 1), load_le32(bytes + 5)};
}

static fs_status remote_read(uint32_t block, void *contents) {
  send_message('r', block, NULL, 0);
  if (receive_header().tag != 'B') return FS_OTHER;
  receive(contents, device_block_size);
  return FS_OK;
}

static fs_status remote_write(uint32_t block, const void *contents) {
  send_message('w', block, contents, device_block_size);
  return receive_header().tag == 'B' ? FS_OK : FS_OTHER;
}

static void remote_step(void) {
  if (to_command) send_message('s', 1, NULL, 0);
}

static void remote_reply(fs_status status, const void *payload, uint32_t size) {
  if (status == FS_OK) send_message('k', 0, payload, size);
  else send_message('e', status, NULL, 0);
}

static const channel remote = {
  remote_read, remote_write, remote_step, remote_reply, allocate, free,
};

static const channel *current = &remote;

/* What the file system calls */

fs_status device_read(uint32_t block, void *contents) { return current->read(block, contents); }

fs_status device_write(uint32_t block, const void *contents) {
  return current->write(block, contents);
}

void listing_add(const char *name, uint32_t size) {
  fwrite(name, 1, size, listing);
  fputc(0, listing);
  current->step(); /* An endless listing is stopped before it fills the memory. */
}

/* Code that's compiled with -fsanitize-coverage=trace-pc calls this at each branch, so a loop that
   never touches the device takes steps too. Don't compile this file with that flag. */
__attribute__((aligned(64))) void __sanitizer_cov_trace_pc(void) {
  if (__builtin_expect(++branches % BRANCHES_PER_STEP == 0, 0)) current->step();
}

/* Operations */

static void reply_with_listing(const char *path) {
  char *names;
  size_t size;
  listing = open_memstream(&names, &size);
  if (!listing) abort();
  fs_status status = fs_list(path);
  if (fclose(listing) != 0) abort();
  current->reply(status, names, size > UINT32_MAX ? UINT32_MAX : (uint32_t)size);
  free(names);
}

static void reply_with_size(const char *path) {
  uint64_t size = 0;
  uint8_t bytes[8];
  fs_status status = fs_size(path, &size);
  store_le(bytes, size, 8);
  current->reply(status, bytes, 8);
}

static void reply_with_contents(const char *path, uint32_t limit) {
  uint8_t *contents = current->allocate(limit);
  uint32_t size = 0;
  fs_status status = fs_read(path, contents, limit, &size);
  current->reply(status, contents, size < limit ? size : limit);
  current->release(contents);
}

static void perform(header request, const uint8_t *payload) {
  const char *path = (const char *)payload;
  uint32_t path_size = request.size > 0 ? (uint32_t)strlen(path) + 1 : 0;
  const uint8_t *contents = payload + path_size;
  uint32_t size = request.size - path_size;
  switch (request.tag) {
    case 'F': current->reply(fs_format(), NULL, 0); break;
    case 'M': current->reply(fs_mount(), NULL, 0); break;
    case 'U': current->reply(fs_unmount(), NULL, 0); break;
    case 'D': current->reply(fs_make_folder(path), NULL, 0); break;
    case 'C': current->reply(fs_create(path, contents, size), NULL, 0); break;
    case 'W': current->reply(fs_write(path, request.number, contents, size), NULL, 0); break;
    case 'X': current->reply(fs_remove(path), NULL, 0); break;
    case 'L': reply_with_listing(path); break;
    case 'S': reply_with_size(path); break;
    case 'R': reply_with_contents(path, request.number); break;
    default: abort();
  }
}

#ifdef HAS_BATCHES

/* The payloads of a batch's messages, which are sent just as they lie in memory */

enum { BATCH_VERSION = 0x62617403 };

/* The payload of `P`. */
typedef struct {
  uint64_t allowance, timeout_micros;
  uint32_t operation_count, trial_count, blank, returns_blocks;
} settings;

/* The payload of `b`: a block without its gap, which is a run of `fill` before kept[gap_at]. */
typedef struct { uint32_t gap_at, gap_size, fill; uint8_t kept[]; } packed_block;

/* The payload of `p`: new bytes for a block, from this offset. */
typedef struct { uint32_t offset; uint8_t bytes[]; } patch_payload;

/* The payload of `k` starts with this, and that of `e` is one uint32_t, the error's code. `size` is
   the whole reply's, and the piece of it that follows starts at `from`. */
typedef struct { uint32_t size, from; } success_fields;

typedef enum { FINISHED = 0, OVERRUN = 1, HANG = 2, EXITED = 3, KILLED = 4 } ending;

/* The payload of the `t` that ends a trial. `detail` is an exit code or a signal's number. */
typedef struct __attribute__((packed)) {
  uint32_t reply_count, ending, detail;
  uint64_t steps;
  int64_t first_stray_block; /* It's -1 for none. */
} end_payload;

/* A batch's device */

enum { LEAST_GAP = 64, KEPT_LISTING_SIZE = 1 << 20 };
enum { FLUSH_SIZE = 1 << 15, TICKS_PER_TIMEOUT = 32 };
static const size_t GIGABYTE = (size_t)1 << 30;

/* A block that the trial has changed. Its packed_block follows it. */
typedef struct own_block {
  struct own_block *older;
  uint32_t number, capacity;
} own_block;

typedef struct { header head; _Alignas(8) uint8_t payload[]; } message;

/* `usual` is the reply on the clean volume, if the command sent that. */
typedef struct { const message *request, *usual; } operation;

typedef struct { uint64_t steps; int64_t first_stray_block; uint32_t replies; } progress;

/* What one trial has done so far. The supervisor shares it, so that it outlives a crash. The file
   system could write anything here, so nothing in it may be about another trial. */
typedef struct {
  volatile progress now;
  volatile bool has_ended;
  ending ending;
  size_t output_size;
  uint8_t output[];
} report;

/* The results of the trials so far. It's shared too, but only with a worker that rewinds. */
typedef struct {
  const report *report;
  size_t report_size, size; /* Those of the report's memory, and of the ledger's. */
  int output_file;
  volatile uint32_t trial;
  volatile bool is_running;
  size_t output_size;
  uint8_t *output;
  bool is_done[]; /* For each trial. The output follows. */
} ledger;

typedef struct {
  settings settings;
  uint32_t block_size, block_count;
  int output_file;
  operation *operations;
  const message **trials; /* Each is followed by its patches. One more is the clean run. */
  const message *trial;   /* The one that's running. */
  report *report;
  void (*leave_trial)(void); /* It doesn't return. */
  struct trial_state *trial_state;
  packed_block **blocks, *blank; /* A block that isn't in the table is blank. */
  own_block *newest;
  uint8_t *own_start, *unused; /* The memory from `own_start` on holds the own blocks. */
} batch_state;

/* It has a value so that it's not among the zeroed variables, where a file system's tables end. */
static batch_state *batch = (batch_state *)sizeof(batch_state);

/* Returns memory that takes no room until it's used. It's far from any other, out of reach of a
   damaged 32-bit index. */
static void *reserve(size_t size, int sharing) {
  size_t margin = 64 * GIGABYTE;
  int flags = MAP_ANONYMOUS | MAP_NORESERVE;
  uint8_t *area = mmap(NULL, size + 2 * margin, PROT_NONE, MAP_PRIVATE | flags, -1, 0);
  if (area == MAP_FAILED) _exit(1);
  area = mmap(area + margin, size, PROT_READ | PROT_WRITE, sharing | flags | MAP_FIXED, -1, 0);
  if (area == MAP_FAILED) _exit(1);
  return area;
}

static size_t padded(size_t size) { return (size + 7) & ~(size_t)7; }

static void *take(size_t size) {
  void *bytes = batch->unused;
  batch->unused += padded(size);
  return bytes;
}

static const packed_block *block_at(uint32_t number) {
  return batch->blocks[number] ? batch->blocks[number] : batch->blank;
}

static bool is_own(uint32_t number) {
  return (uintptr_t)batch->blocks[number] >= (uintptr_t)batch->own_start;
}

static void unpack(const packed_block *block, uint8_t *contents) {
  uint32_t gap_end = block->gap_at + block->gap_size, tail = batch->block_size - gap_end;
  if (block->gap_at > 0) memcpy(contents, block->kept, block->gap_at);
  if (block->gap_size > 0) memset(contents + block->gap_at, (int)block->fill, block->gap_size);
  if (tail > 0) memcpy(contents + gap_end, block->kept + block->gap_at, tail);
}

/* Returns the trial's own block of this number, with room for `size` bytes that aren't set. */
static packed_block *make_own(uint32_t number, uint32_t size) {
  if (is_own(number)) {
    if (((own_block *)batch->blocks[number])[-1].capacity >= size) return batch->blocks[number];
    size = batch->block_size; /* So it grows only once. */
  }

  own_block *own = take(sizeof(own_block) + sizeof(packed_block) + size);
  *own = (own_block){batch->newest, number, size};
  batch->newest = own;
  return batch->blocks[number] = (packed_block *)(own + 1);
}

/* `size` is a multiple of 8. */
__attribute__((always_inline))
static inline bool is_run(const uint8_t *bytes, int size, uint8_t fill) {
  uint64_t different = 0, word;
#pragma GCC unroll 8
  for (int i = 0; i < size; i += 8) {
    memcpy(&word, bytes + i, 8);
    different |= word ^ fill * 0x0101010101010101u;
  }
  return different == 0;
}

/* The gap is the run through the middle. */
static void pack(uint32_t number, const uint8_t *contents) {
  uint32_t size = batch->block_size, from = size / 2, to = size / 2;
  uint8_t fill = contents[size / 2];
  while (from >= 64 && is_run(contents + from - 64, 64, fill)) from -= 64;
  while (size - to >= 64 && is_run(contents + to, 64, fill)) to += 64;
  while (from >= 8 && is_run(contents + from - 8, 8, fill)) from -= 8;
  while (size - to >= 8 && is_run(contents + to, 8, fill)) to += 8;
  if (to - from < LEAST_GAP) from = to = size;

  packed_block *block = make_own(number, size - (to - from));
  *block = (packed_block){from, to - from, fill};
  memcpy(block->kept, contents, from);
  memcpy(block->kept + from, contents + to, size - to);
}

static const message *next_message(const message *last) {
  return (const message *)(last->payload + padded(last->head.size));
}

static void plant(const message *patch) {
  uint32_t number = patch->head.number;
  if (!is_own(number)) {
    const packed_block *clean = block_at(number);
    packed_block *block = make_own(number, batch->block_size);
    *block = (packed_block){batch->block_size, 0, 0};
    unpack(clean, block->kept);
  }

  const patch_payload *change = (const patch_payload *)patch->payload;
  memcpy(batch->blocks[number]->kept + change->offset, change->bytes,
         patch->head.size - sizeof *change);
}

/* A batch's results */

static void put(const void *bytes, size_t size) {
  memcpy(batch->report->output + batch->report->output_size, bytes, size);
  batch->report->output_size += size;
}

static void put_header(uint8_t tag, uint32_t number, uint32_t size) {
  uint8_t bytes[HEADER_SIZE];
  store_header(bytes, tag, number, size);
  put(bytes, HEADER_SIZE);
}

static void write_all(int file, const uint8_t *bytes, size_t size) {
  for (size_t sent = 0; sent < size;) {
    ssize_t more = write(file, bytes + sent, size - sent);
    if (more < 0 && errno != EINTR) _exit(1);
    if (more > 0) sent += (size_t)more;
  }
}

/* Only for a batch of one trial, since these go to the command without passing the ledger. */
static void send_own_blocks(void) {
  report *report = batch->report;
  for (const own_block *own = batch->newest; own; own = own->older) {
    const packed_block *block = batch->blocks[own->number];
    if (block != (const packed_block *)(own + 1)) continue; /* It outgrew this one. */
    uint32_t size = sizeof *block + batch->block_size - block->gap_size;
    put_header('b', own->number, size);
    put(block, size);
    if (report->output_size < FLUSH_SIZE) continue;
    write_all(batch->output_file, report->output, report->output_size);
    report->output_size = 0;
  }
}

static void flush_ledger(ledger *ledger, size_t least_size) {
  if (ledger->output_size < least_size) return;
  write_all(ledger->output_file, ledger->output, ledger->output_size);
  ledger->output_size = 0;
}

/* Whether the report's output is whole messages, none of which could pass for a trial's end. */
static bool is_report_whole(const ledger *ledger) {
  const uint8_t *output = ledger->report->output;
  size_t size = ledger->report->output_size, at = 0;
  if (size > ledger->report_size - sizeof(report)) return false;
  while (at + HEADER_SIZE <= size && output[at] != 't') {
    at += HEADER_SIZE + (size_t)load_le32(output + at + 5);
  }
  return at == size;
}

/* Copies the running trial's report into the ledger. If that's spoiled, the trial isn't done. */
static void enter_report(ledger *ledger, ending how, int detail) {
  if (!is_report_whole(ledger)) return;
  progress last = ledger->report->now;
  end_payload payload = {last.replies, how, (uint32_t)detail, last.steps, last.first_stray_block};
  uint8_t *output = ledger->output + ledger->output_size;
  uint8_t *end = mempcpy(output, ledger->report->output, ledger->report->output_size);
  end = store_header(end, 't', ledger->trial, sizeof payload);
  end = mempcpy(end, &payload, sizeof payload);

  /* If a worker dies from here on, the supervisor gives up the batch. */
  ledger->is_running = false;
  atomic_signal_fence(memory_order_seq_cst);
  ledger->output_size += (size_t)(end - output);
  ledger->is_done[ledger->trial] = true;
}

static void start_trial(ledger *ledger, uint32_t trial) {
  flush_ledger(ledger, FLUSH_SIZE);
  ledger->trial = trial;
  ledger->is_running = true;
}

/* A trial, in a worker */

static _Noreturn void end_trial(ending how) {
  batch->report->ending = how;
  batch->report->has_ended = true;
  batch->leave_trial();
  abort();
}

static void local_step(void) {
  volatile progress *now = &batch->report->now;
  if (now->steps >= batch->settings.allowance) end_trial(OVERRUN);
  now->steps++;
}

/* Charges a step for an access, and returns whether the block exists. */
static bool charge_access(uint32_t block) {
  local_step();
  if (block < batch->block_count) return true;
  if (batch->report->now.first_stray_block < 0) batch->report->now.first_stray_block = block;
  return false;
}

static fs_status local_read(uint32_t block, void *contents) {
  if (!charge_access(block)) return FS_OTHER;
  unpack(block_at(block), contents);
  return FS_OK;
}

static fs_status local_write(uint32_t block, const void *contents) {
  if (!charge_access(block)) return FS_OTHER;
  pack(block, contents);
  return FS_OK;
}

/* Sends only the part that differs from the usual reply, and nothing if no part does. */
static void put_success(uint32_t index, const uint8_t *payload, uint32_t size) {
  const message *usual = batch->operations[index].usual;
  uint32_t from = 0, to = size;
  if (usual && usual->head.tag == 'k') {
    uint32_t common = size < usual->head.size ? size : usual->head.size;
    if (common == 0 || memcmp(payload, usual->payload, common) == 0) from = common;
    if (from == size && size == usual->head.size) return;

    enum { PIECE = 256 };
    const uint8_t *other = usual->payload;
    while (common - from >= PIECE && memcmp(payload + from, other + from, PIECE) == 0) {
      from += PIECE;
    }
    while (to <= common && to - from >= PIECE &&
           memcmp(payload + to - PIECE, other + to - PIECE, PIECE) == 0) {
      to -= PIECE;
    }
  }

  success_fields fields = {size, from};
  put_header('k', index, sizeof fields + to - from);
  put(&fields, sizeof fields);
  if (from < to) put(payload + from, to - from);
}

static void local_reply(fs_status status, const void *payload, uint32_t size) {
  uint32_t index = batch->report->now.replies, code = status;
  operation asked = batch->operations[index];
  if (asked.request->head.tag == 'L' && size > KEPT_LISTING_SIZE) size = KEPT_LISTING_SIZE;
  if (status == FS_OK) {
    put_success(index, payload, size);
  } else if (!asked.usual || asked.usual->head.tag != 'e' || asked.usual->head.number != code) {
    put_header('e', index, sizeof code);
    put(&code, sizeof code);
  }

  batch->report->now.replies = index + 1;
  if (status != FS_OK && asked.request->head.tag == 'M') end_trial(FINISHED);
}

static const channel local = {local_read, local_write, local_step, local_reply, allocate, free};

static void plant_patches(void) {
  const message *patch = next_message(batch->trial);
  for (; patch->head.tag == 'p'; patch = next_message(patch)) plant(patch);
}

static void run_operations(void) {
  branches = 0;
  for (uint32_t index = 0; index < batch->settings.operation_count; index++) {
    const message *request = batch->operations[index].request;
    uint8_t *payload = current->allocate(request->head.size);
    memcpy(payload, request->payload, request->head.size);
    perform(request->head, payload);
    current->release(payload);
  }
  end_trial(FINISHED);
}

static void exit_worker(void) {
  if (batch->settings.returns_blocks) send_own_blocks();
  _exit(0);
}

static void run_alone(ledger *ledger) {
  batch->trial = batch->trials[ledger->trial];
  if (mprotect(ledger, ledger->size, PROT_NONE) != 0) _exit(1);
  current = &local;
  batch->leave_trial = exit_worker;
  batch->own_start = batch->unused;
  plant_patches();
  run_operations();
}

/* The process's memory map */

/* `rights` is like "rw-p", and ends with s if the memory is shared. */
typedef struct { void *start, *end; char rights[5]; } mapping;

static FILE *open_mappings(void) { return fopen("/proc/self/maps", "r"); }

/* Returns false after the last one. They come in the order of their addresses. */
static bool read_mapping(FILE *maps, mapping *next) {
  return fscanf(maps, "%p-%p %4s%*[^\n]", &next->start, &next->end, next->rights) == 3;
}

static bool is_writable(const mapping *mapped) { return mapped->rights[1] == 'w'; }
static bool is_shared(const mapping *mapped) { return mapped->rights[3] == 's'; }

#ifdef HAS_REWINDING

/* Rewinding, by which one worker runs many trials

   The worker makes all of its memory read-only, and saves each page when it's first written.
   Putting those pages back gives a file system that has never run, and a clean device. That would
   miss what the kernel keeps, so a trial that makes a system call is dropped before the call takes
   effect. So is one that faults. The supervisor then runs it again, in a process of its own.

   Only the rewinder and the ledger last from one trial to the next. They're locked while a trial
   runs, so that touching them is a fault. Nothing else may be left writable and not be put back.

   Until a trial reads a damaged block, it's the same as the clean run. So a checkpoint is taken
   just before that, and a later trial starts from there if none of its own damaged blocks had been
   read by then. The damage is planted after the checkpoint, so that has no trace of it. */

enum { PAGE_BYTES = 4096, MAX_PAGES = 1 << 14, SPARE_PAGES = 1024, MAX_RANGES = 256 };
enum { SEEN_SIZE = 1 << 13 };
enum { MAX_STACK_SIZE = 4 << 20, SCHEDULER_STACK_SIZE = 1 << 16, SIGNAL_STACK_SIZE = 1 << 14 };

typedef struct { uint8_t *start, *end; } range;
typedef struct { _Alignas(64) uint64_t words[PAGE_BYTES / 8]; } page;

/* Why the file system's stack was left. */
typedef enum { TRIAL_ENDED, TRIAL_DROPPED, CHECKPOINT_REACHED } event;

/* The written pages as they were at some point. Most are zeros, and aren't kept. */
typedef struct {
  ucontext_t context;
  bool is_kept[MAX_PAGES];
  page pages[MAX_PAGES];
} snapshot;

/* What puts the memory back between trials. It lasts for all of them, and is locked during each. */
typedef struct {
  ledger *ledger;
  uint32_t first_trial;
  uint8_t *main_stack; /* Some address in it. */
  ucontext_t scheduler;
  event event;
  bool has_checkpoint;
  int written_count, written_limit, range_count;
  range ranges[MAX_RANGES];
  page *written[MAX_PAGES];
  uint8_t scheduler_stack[SCHEDULER_STACK_SIZE];
  snapshot start, checkpoint;
} rewinder;

/* What the adapter needs while a trial runs. It's put back with the file system's memory. */
typedef struct trial_state {
  volatile char gate; /* The kernel reads this at each system call. */
  int key;            /* The processor's protection key for the locked memory, or -1. */
  rewinder *rewinder;
  ledger *ledger;
  size_t ledger_size;

  /* An operation's payload and contents. The heap would need system calls to grow for those. */
  uint8_t *buffer_ends[2];
  int buffers_in_use;

  uint64_t checkpoint_steps;
  bool is_planted;
  bool seen[SEEN_SIZE]; /* The blocks that were read before planting, by their lowest bits. */
} trial_state;

/* A protection key does this without a system call. */
static void set_locked(const trial_state *state, bool is_locked) {
  int rights = is_locked ? PROT_NONE : PROT_READ | PROT_WRITE;
  if (state->key >= 0) {
    if (pkey_set(state->key, is_locked ? PKEY_DISABLE_ACCESS : 0) != 0) _exit(1);
  } else if (mprotect(state->rewinder, sizeof(rewinder), rights) != 0 ||
             mprotect(state->ledger, state->ledger_size, rights) != 0) {
    _exit(1);
  }
}

static void confine(void) {
  set_locked(batch->trial_state, true);
  batch->trial_state->gate = SYSCALL_DISPATCH_FILTER_BLOCK;
}

static rewinder *unconfine(void) {
  batch->trial_state->gate = SYSCALL_DISPATCH_FILTER_ALLOW;
  set_locked(batch->trial_state, false);
  return batch->trial_state->rewinder;
}

static bool is_confined(void) { return batch->trial_state->gate == SYSCALL_DISPATCH_FILTER_BLOCK; }

static void leave_file_system(event why) {
  if (!is_confined()) _exit(1); /* It overwrote the gate, and may have made system calls. */
  rewinder *r = unconfine();
  r->event = why;
  setcontext(&r->scheduler);
}

static void leave_ended_trial(void) { leave_file_system(TRIAL_ENDED); }

static bool is_zero(const page *checked) {
  for (size_t at = 0; at < PAGE_BYTES; at += 64) {
    if (!is_run((const uint8_t *)checked + at, 64, 0)) return false;
  }
  return true;
}

static void save_page(const rewinder *r, int position, snapshot *saved) {
  saved->is_kept[position] = !is_zero(r->written[position]);
  if (saved->is_kept[position]) saved->pages[position] = *r->written[position];
}

static void restore(const rewinder *r, const snapshot *saved) {
  for (int i = 0; i < r->written_count; i++) {
    if (saved->is_kept[i]) *r->written[i] = saved->pages[i];
    else *r->written[i] = (page){{0}};
  }
}

/* Saves the page and lets it be written, or returns false if it wasn't protected here. */
static bool unprotect(rewinder *r, const volatile void *address) {
  uint8_t *faulted = (uint8_t *)((uintptr_t)address & ~(uintptr_t)(PAGE_BYTES - 1));
  bool is_protected = false;
  for (const range *each = r->ranges; each < r->ranges + r->range_count; each++) {
    if (each->start <= faulted && faulted < each->end) is_protected = true;
  }
  for (int i = 0; i < r->written_count; i++) {
    if (r->written[i] == (page *)faulted) is_protected = false;
  }
  if (!is_protected) return false;

  /* With more pages, a new process is quicker. */
  if (r->written_count == r->written_limit) _exit(1);
  if (mprotect(faulted, PAGE_BYTES, PROT_READ | PROT_WRITE) != 0) _exit(1);
  r->written[r->written_count] = (page *)faulted;
  save_page(r, r->written_count, &r->start);
  save_page(r, r->written_count++, &r->checkpoint);
  return true;
}

static void on_signal(int number, siginfo_t *details, void *context) {
  (void)context;
  bool was_confined = is_confined();
  rewinder *r = unconfine();
  bool is_first_write =
    number == SIGSEGV && details->si_code == SEGV_ACCERR && unprotect(r, details->si_addr);
  if (was_confined) confine();
  if (!is_first_write) leave_file_system(TRIAL_DROPPED);
}

/* A buffer ends where its memory does, so that an overflow faults. */
static uint8_t *allocate_buffer(uint32_t size) {
  uint8_t *end = batch->trial_state->buffer_ends[batch->trial_state->buffers_in_use++];
  size_t room = ((size_t)size + 16) & ~(size_t)15;
  return memset(end - room, 0, room);
}

static void release_buffer(void *bytes) {
  (void)bytes;
  batch->trial_state->buffers_in_use--;
}

/* Takes a checkpoint before this access, or plants the damage if that's where the last one is. A
   later trial may come back from here too, so the caller has to look at the damage again. */
static void leave_clean_run(void) {
  trial_state *state = batch->trial_state;
  if (state->checkpoint_steps == batch->report->now.steps) {
    state->is_planted = true;
    plant_patches();
    return;
  }

  state->checkpoint_steps = batch->report->now.steps;
  rewinder *r = unconfine();
  r->event = CHECKPOINT_REACHED;
  swapcontext(&r->checkpoint.context, &r->scheduler);
  confine();
}

static bool is_damaged(uint32_t block) {
  const message *patch = next_message(batch->trial);
  while (patch->head.tag == 'p' && patch->head.number != block) patch = next_message(patch);
  return patch->head.tag == 'p';
}

static fs_status rewinding_read(uint32_t block, void *contents) {
  trial_state *state = batch->trial_state;
  while (!state->is_planted && is_damaged(block)) leave_clean_run();
  if (!state->is_planted) state->seen[block % SEEN_SIZE] = true;
  return local_read(block, contents);
}

static fs_status rewinding_write(uint32_t block, const void *contents) {
  while (!batch->trial_state->is_planted) leave_clean_run();
  return local_write(block, contents);
}

static const channel rewinding = {
  rewinding_read, rewinding_write, local_step, local_reply, allocate_buffer, release_buffer,
};

static void enter_file_system(void) {
  confine();
  run_operations();
}

/* Lists the memory that a trial may write to. */
static void list_ranges(rewinder *r) {
  FILE *maps = open_mappings();
  if (!maps) _exit(1);
  for (mapping each; read_mapping(maps, &each);) {
    range found = {each.start, each.end};
    size_t size = (size_t)(found.end - found.start);
    if (!is_writable(&each) || each.start == r || each.start == r->ledger) continue;

    /* The main stack, which has the environment, grows by itself, and so stays read-only. */
    if (found.start <= r->main_stack && r->main_stack < found.end) {
      if (mprotect(found.start, size, PROT_READ) != 0) _exit(1);
      continue;
    }

    /* A huge range is a sanitizer's, which has to write to it even while a fault is handled. */
    bool is_huge = each.start != batch && size > 16 * GIGABYTE;
    bool is_executable = each.rights[2] == 'x';
    if (is_huge || is_executable || r->range_count == MAX_RANGES) _exit(1);
    r->ranges[r->range_count++] = found;
  }
  if (!feof(maps)) _exit(1);
  fclose(maps);
}

static void catch_signals(uint8_t *signal_stack) {
  stack_t stack = {.ss_sp = signal_stack, .ss_size = SIGNAL_STACK_SIZE};
  struct sigaction action = {.sa_sigaction = on_signal, .sa_flags = SA_SIGINFO | SA_ONSTACK};
  const int signals[] = {SIGSEGV, SIGBUS, SIGFPE, SIGILL, SIGTRAP, SIGSYS};
  if (sigaltstack(&stack, NULL) != 0) _exit(1);
  for (size_t i = 0; i < sizeof signals / sizeof *signals; i++) {
    if (sigaction(signals[i], &action, NULL) != 0) _exit(1);
  }

  /* Returning from a handler is a system call too, so the code that does it is exempt. */
  if (sigaction(SIGSEGV, NULL, &action) != 0) _exit(1);
  void (*exempt)(void) = action.sa_restorer;
  volatile char *gate = &batch->trial_state->gate;
  if (prctl(PR_SET_SYSCALL_USER_DISPATCH, PR_SYS_DISPATCH_ON, exempt, 16L, gate) != 0) _exit(1);
}

static void protect_ranges(rewinder *r) {
  /* The kernel writes to this whenever it switches threads, and can't wait for a handler. */
  uint8_t *kernel_area = NULL;
#ifdef RSEQ_SIG
  __asm__("mov %%fs:0, %0" : "=r"(kernel_area));
  kernel_area += __rseq_offset;
  kernel_area -= (uintptr_t)kernel_area % PAGE_BYTES;
#endif

  for (const range *each = r->ranges; each < r->ranges + r->range_count; each++) {
    uint8_t *from = each->start;
    if (from <= kernel_area && kernel_area < each->end) {
      if (mprotect(from, (size_t)(kernel_area - from), PROT_READ) != 0) _exit(1);
      unprotect(r, kernel_area);
      from = kernel_area + PAGE_BYTES;
    }
    if (mprotect(from, (size_t)(each->end - from), PROT_READ) != 0) _exit(1);
  }
}

/* Puts the memory back, for this trial. Returns where it starts. */
static const ucontext_t *rewind_for(rewinder *r, uint32_t trial) {
  if (r->has_checkpoint) {
    restore(r, &r->checkpoint);
    const message *patch = next_message(batch->trials[trial]);
    for (; patch->head.tag == 'p'; patch = next_message(patch)) {
      if (batch->trial_state->seen[patch->head.number % SEEN_SIZE]) r->has_checkpoint = false;
    }
  }

  if (!r->has_checkpoint) restore(r, &r->start);
  batch->trial = batch->trials[trial];
  return r->has_checkpoint ? &r->checkpoint.context : &r->start.context;
}

static void rewind_and_run(rewinder *r, uint32_t trial) {
  const ucontext_t *start = rewind_for(r, trial);
  start_trial(r->ledger, trial);
  swapcontext(&r->scheduler, start);
  if (r->event == CHECKPOINT_REACHED) {
    for (int i = 0; i < r->written_count; i++) save_page(r, i, &r->checkpoint);
    r->has_checkpoint = true;
    swapcontext(&r->scheduler, &r->checkpoint.context);
  }
}

/* This runs on the rewinder's stack. Between trials it trusts only what's locked. */
static void schedule(void) {
  rewinder *r = batch->trial_state->rewinder;
  uint32_t first = r->first_trial, clean_run = batch->settings.trial_count;
  uint8_t *signal_stack = reserve(SIGNAL_STACK_SIZE, MAP_PRIVATE);
  list_ranges(r);
  catch_signals(signal_stack);
  protect_ranges(r);

  /* The handler needs these. */
  unprotect(r, &batch->trial_state->gate);
  for (int at = 0; at < SIGNAL_STACK_SIZE; at += PAGE_BYTES) unprotect(r, signal_stack + at);

  /* The clean run shows whether rewinding suits this driver, and how many pages it needs. */
  rewind_and_run(r, clean_run);
  r->ledger->is_running = false;
  if (r->written_count + SPARE_PAGES < MAX_PAGES) r->written_limit = r->written_count + SPARE_PAGES;

  for (uint32_t trial = first; trial < clean_run; trial++) {
    rewind_and_run(r, trial);
    if (r->event == TRIAL_ENDED) enter_report(r->ledger, r->ledger->report->ending, 0);
    r->ledger->is_running = false;
  }
  r->ledger->trial = clean_run;
  _exit(0);
}

static void make_context(ucontext_t *context, void (*start)(void), void *stack, size_t size) {
  if (getcontext(context) != 0) _exit(1);
  context->uc_stack = (stack_t){.ss_sp = stack, .ss_size = size};
  makecontext(context, start, 0);
}

/* A rewound trial gets a little less stack than the limit leaves for a forked one. So one that would
   overflow there faults here too, and is run again there to find out. */
static size_t trial_stack_size(const rewinder *r) {
  struct rlimit limit;
  FILE *maps = open_mappings();
  if (!maps || getrlimit(RLIMIT_STACK, &limit) != 0) _exit(1);
  mapping stack;
  do {
    if (!read_mapping(maps, &stack)) _exit(1);
  } while ((uint8_t *)stack.end <= r->main_stack);
  fclose(maps);

  size_t pages = limit.rlim_cur / PAGE_BYTES;
  size_t used_pages = (size_t)((uint8_t *)stack.end - r->main_stack) / PAGE_BYTES + 2;
  if (pages <= used_pages) _exit(1);
  size_t size = (pages - used_pages) * PAGE_BYTES;
  return size < MAX_STACK_SIZE ? size : MAX_STACK_SIZE;
}

static void run_rewinding(ledger *ledger) {
  uint32_t first_trial = ledger->trial;
  ledger->trial = batch->settings.trial_count;

  rewinder *r = reserve(sizeof(rewinder), MAP_PRIVATE);
  r->first_trial = first_trial;
  r->ledger = ledger;
  r->written_limit = MAX_PAGES;
  r->main_stack = __builtin_frame_address(0);
  int key = pkey_alloc(0, 0), rights = PROT_READ | PROT_WRITE;
  if (key >= 0 && pkey_mprotect(r, sizeof *r, rights, key) != 0) _exit(1);
  if (key >= 0 && pkey_mprotect(ledger, ledger->size, rights, key) != 0) _exit(1);

  trial_state *state = batch->trial_state = take(sizeof(trial_state));
  *state = (trial_state){.key = key, .rewinder = r, .ledger = ledger, .ledger_size = ledger->size};
  state->checkpoint_steps = UINT64_MAX;
  for (int i = 0; i < 2; i++) {
    state->buffer_ends[i] = (uint8_t *)reserve(12 * GIGABYTE, MAP_PRIVATE) + 12 * GIGABYTE;
  }

  current = &rewinding;
  batch->leave_trial = leave_ended_trial;
  batch->own_start = batch->unused;
  size_t stack_size = trial_stack_size(r);
  make_context(&r->start.context, enter_file_system, reserve(stack_size, MAP_PRIVATE), stack_size);
  make_context(&r->scheduler, schedule, r->scheduler_stack, SCHEDULER_STACK_SIZE);
  setcontext(&r->scheduler);
  _exit(1);
}

#endif

/* The supervisor, which never calls the file system, so that each worker starts with a fresh one */

typedef struct { uint32_t trial, replies; uint64_t steps; } position;

static position position_in(const ledger *ledger) {
  return (position){ledger->trial, ledger->report->now.replies, ledger->report->now.steps};
}

/* Whether the file system is still running, and is where it was seen. */
static bool is_stuck(const ledger *ledger, position seen) {
  position now = position_in(ledger);
  bool is_sending_blocks = batch->settings.returns_blocks && ledger->report->has_ended;
  return ledger->is_running && !is_sending_blocks && memcmp(&now, &seen, sizeof now) == 0;
}

/* Waits for the worker to end. It's killed if its trial makes no progress in time. */
static ending wait_for(pid_t worker, const ledger *ledger, const sigset_t *sigchld, int *detail) {
  uint64_t micros = batch->settings.timeout_micros / TICKS_PER_TIMEOUT + 1;
  struct timespec tick = {(time_t)(micros / 1000000), (long)(micros % 1000000 * 1000)};
  position seen = position_in(ledger);
  int status, quiet_ticks = 0;
  for (pid_t ended; (ended = waitpid(worker, &status, WNOHANG)) != worker;) {
    if (ended < 0) _exit(1);
    if (sigtimedwait(sigchld, NULL, &tick) >= 0 || errno != EAGAIN) continue;
    quiet_ticks = is_stuck(ledger, seen) ? quiet_ticks + 1 : 0;
    seen = position_in(ledger);
    if (quiet_ticks < TICKS_PER_TIMEOUT) continue;

    /* If it moved on at the last moment, its report may be half written. */
    kill(worker, SIGKILL);
    if (waitpid(worker, &status, 0) != worker || !is_stuck(ledger, seen)) _exit(1);
    return HANG;
  }

  *detail = WIFEXITED(status) ? WEXITSTATUS(status) : WTERMSIG(status);
  return WIFEXITED(status) ? EXITED : KILLED;
}

/* Each worker gets new memory for its report, which nothing from an earlier one can still reach. */
static void renew_report(const ledger *ledger) {
  int flags = MAP_SHARED | MAP_ANONYMOUS | MAP_NORESERVE | MAP_FIXED;
  void *area = mmap(batch->report, ledger->report_size, PROT_READ | PROT_WRITE, flags, -1, 0);
  if (area == MAP_FAILED) _exit(1);
  batch->report->now.first_stray_block = -1;
}

/* Does the work in a new process, from this trial, and then kills that and whatever it started. */
static ending supervise(void (*work)(ledger *), ledger *ledger, uint32_t trial, int *detail) {
  sigset_t sigchld, blocked;
  sigemptyset(&sigchld);
  sigaddset(&sigchld, SIGCHLD);
  sigprocmask(SIG_BLOCK, &sigchld, &blocked);
  renew_report(ledger);
  start_trial(ledger, trial);

  pid_t supervisor = getpid(), worker = fork();
  if (worker < 0) _exit(1);
  if (worker == 0) {
    sigprocmask(SIG_SETMASK, &blocked, NULL);
    setpgid(0, 0);
    prctl(PR_SET_PDEATHSIG, SIGKILL);
    if (getppid() != supervisor) _exit(1);
    work(ledger);
  }

  ending how = wait_for(worker, ledger, &sigchld, detail);
  kill(-worker, SIGKILL);
  sigprocmask(SIG_SETMASK, &blocked, NULL);
  return how;
}

static void supervise_alone(ledger *ledger, uint32_t trial) {
  int detail = 0;
  ending how = supervise(run_alone, ledger, trial, &detail);
  if (!ledger->report->has_ended) enter_report(ledger, how, detail);
  else if (how == EXITED && detail == 0) enter_report(ledger, ledger->report->ending, 0);
}

#ifdef HAS_REWINDING
/* Which trials are left to be forked mustn't depend on the others, since a stray access may hit
   something else there. So one that outgrows a used worker gets another try in a new one. */
static void supervise_rewinding(ledger *ledger) {
  uint32_t first = 0, clean_run = batch->settings.trial_count;
  while (first < clean_run) {
    int detail = 0;
    ending how = supervise(run_rewinding, ledger, first, &detail);
    if (ledger->trial == clean_run) return; /* It has run them all, or can't run any. */
    if (!ledger->is_running) _exit(1);
    if (how == HANG) enter_report(ledger, HANG, 0);
    first = how == HANG || ledger->trial == first ? ledger->trial + 1 : ledger->trial;
  }
}
#endif

static const message *receive_message(void) {
  header head = receive_header();
  message *received = take(sizeof(message) + head.size);
  received->head = head;
  receive(received->payload, head.size);
  return received;
}

/* Returns the most memory that a trial's report could need. */
static size_t receive_batch(void) {
  /* The command asks for a format, in case this is a program that knows nothing of batches. */
  const message *received;
  while ((received = receive_message())->head.tag != 'P') {}
  memcpy(&batch->settings, received->payload, sizeof(settings));
  batch->operations = take(sizeof(operation) * batch->settings.operation_count);
  batch->trials = take(sizeof(message *) * (batch->settings.trial_count + (size_t)1));
  batch->blocks = take(sizeof(packed_block *) * batch->block_count);
  batch->blank = take(sizeof(packed_block));
  *batch->blank = (packed_block){0, batch->block_size, batch->settings.blank};

  size_t operations = 0, trials = 0, report_size = 2 * FLUSH_SIZE + batch->block_size;
  while ((received = receive_message())->head.tag != 'T') {
    switch (received->head.tag) {
      case 'b': batch->blocks[received->head.number] = (packed_block *)received->payload; break;
      case 't': batch->trials[trials++] = received; break;
      case 'p': break;
      case 'k': case 'e': batch->operations[operations - 1].usual = received; break;
      default:
        batch->operations[operations++].request = received;
        report_size += KEPT_LISTING_SIZE + (size_t)received->head.number + 64;
    }
  }

  batch->trials[trials] = received;
  take(sizeof(message)); /* No patch follows it. */
  return report_size;
}

/* Its output has room for a whole report and its ending, beyond the size at which it's flushed. */
static ledger *new_ledger(size_t report_size) {
  size_t output_at = sizeof(ledger) + batch->settings.trial_count;
  size_t size = output_at + 2 * FLUSH_SIZE + report_size;
  ledger *made = reserve(size, MAP_SHARED);
  *made = (ledger){.report = batch->report, .report_size = report_size, .size = size};
  made->output_file = batch->output_file;
  made->output = (uint8_t *)made + output_at;
  return made;
}

/* A worker wouldn't get the threads that were started before main, and would share the memory that
   was mapped as shared. */
static bool can_fork_workers(void) {
  struct stat threads;
  if (stat("/proc/self/task", &threads) != 0 || threads.st_nlink != 3) return false;

  FILE *maps = open_mappings();
  if (!maps) return false;
  bool shares_memory = false;
  for (mapping each; read_mapping(maps, &each);) {
    if (is_writable(&each) && is_shared(&each)) shares_memory = true;
  }
  fclose(maps);
  return !shares_memory;
}

/* If this process ends early for any reason, the command runs the rest in the ordinary way. */
static _Noreturn void run_batch(void) {
  batch = reserve(1024 * GIGABYTE, MAP_PRIVATE);
  batch->unused = (uint8_t *)batch + padded(sizeof *batch);
  batch->block_size = device_block_size;
  batch->block_count = device_block_count;
  batch->output_file = fileno(to_command);

  send_message('q', BATCH_VERSION, NULL, 0);
  size_t report_size = receive_batch();
  batch->report = reserve(report_size, MAP_SHARED);
  ledger *ledger = new_ledger(report_size);
  send_message('q', BATCH_VERSION, NULL, 0);

#ifdef HAS_REWINDING
  if (!batch->settings.returns_blocks) supervise_rewinding(ledger);
#endif

  for (uint32_t trial = 0; trial < batch->settings.trial_count; trial++) {
    if (!ledger->is_done[trial]) supervise_alone(ledger, trial);
  }

  flush_ledger(ledger, 0);
  _exit(0);
}

#endif

int main(void) {
  branches = 0;

  /* Whatever the file system prints goes to standard error, where it can't break the protocol. */
  to_command = fdopen(dup(STDOUT_FILENO), "w");
  if (!to_command || dup2(STDERR_FILENO, STDOUT_FILENO) < 0) abort();
  setvbuf(stdout, NULL, _IONBF, 0);

  uint8_t block_size[4];
  device_block_count = receive_header().number;
  receive(block_size, 4);
  device_block_size = load_le32(block_size);

#ifdef HAS_BATCHES
  if (getenv("CORRUPT_BATCH") && can_fork_workers()) run_batch();
#endif

  for (;;) {
    header request = receive_header();
    uint8_t *payload = allocate(request.size);
    receive(payload, request.size);
    perform(request, payload);
    free(payload);
  }
}
