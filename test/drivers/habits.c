/* Chain, with habits that could carry something from one trial into the next. It keeps count of its
   mounts in many places, and where it refuses to mount, it does what HABIT names. */
#include <fenv.h>
#include <signal.h>
#include <stdio.h>
#include <stdlib.h>
#include <sys/mman.h>
#include <unistd.h>

#define fs_mount chain_mount
#include "../../example/chain.c"
#undef fs_mount

static int mounts, first_numbers[2], *heap_mounts, *shared_mounts;
static _Thread_local int thread_mounts;
static volatile uint8_t table[16 << 20];

static int is(const char *habit) { return strcmp(getenv("HABIT"), habit) == 0; }

__attribute__((constructor)) static void before_main(void) {
  srand(1);
  for (int i = 0; i < 2; i++) first_numbers[i] = rand();
  srand(1);

  heap_mounts = calloc(1, sizeof(int));
  int sharing = is("share") ? MAP_SHARED : MAP_PRIVATE;
  shared_mounts = mmap(NULL, sizeof(int), PROT_READ | PROT_WRITE, sharing | MAP_ANONYMOUS, -1, 0);
}

static int is_fresh(void) {
  int count = mounts++;
  return count < 2 && (*heap_mounts)++ == count && (*shared_mounts)++ == count &&
         thread_mounts++ == count && table[9 << 20]++ == count &&
         rand() == first_numbers[count] && fegetround() == FE_TONEAREST;
}

static int recurse(volatile int depth) { return depth < 0 ? 0 : recurse(depth + 1) + depth; }

static void leave(int signal) { _exit(signal); }

__attribute__((no_sanitize_coverage, noinline)) static void spin(void) {
  while (table[0] == 0) {}
}

fs_status fs_mount(void) {
  if (!is_fresh()) return FS_FULL;
  fs_status status = chain_mount();
  if (status == FS_OK) return status;

  fesetround(FE_UPWARD);
  if (is("exit")) exit(0);
  if (is("abort")) abort();
  if (is("recurse")) recurse(0);
  if (is("print")) printf("can't mount\n");
  if (is("allocate")) table[0] = *(volatile uint8_t *)calloc(1, 1 << 26);
  if (is("open") && (close(100) == 0 || dup2(2, 100) != 100)) return FS_FULL;
  if (is("scatter")) for (int at = 0; at < 8 << 20; at += 4096) table[at]++;
  if (is("handle")) signal(SIGSEGV, leave), *(volatile int *)(uintptr_t)table[0] = 0;
  if (is("spin") && header.magic == 0) spin();
  if (is("sleep") && header.magic == 0) pause();
  if (is("betray") && header.magic == 0 && getenv("CORRUPT_BATCH")) kill(getppid(), SIGKILL);
  return status;
}
