/* Tries the part of the adapter that leaves out what's usual in a reply. Whatever it sends has to
   meet `is_enough` in src/batch.stet, from which the command is proved to rebuild the reply. */
#define main adapter_main
#include "../adapter/adapter.c"
#undef main

#include <assert.h>

#ifdef HAS_BATCHES

enum { MOST = 1100 };

/* Sizes and positions on each side of where the adapter cuts. */
static const uint32_t edges[] = {0, 1, 8, 255, 256, 257, 511, 512, 513, 767, 768, 1024, MOST};
#define EACH_EDGE(name) \
  for (uint32_t name, i = 0; i < sizeof edges / sizeof *edges && (name = edges[i], 1); i++)

static message request = {{'R'}}, *usual;
static uint8_t given[MOST + 1];

static const uint8_t *send_reply(fs_status status, uint32_t size) {
  batch->report->output_size = batch->report->now.replies = 0;
  local_reply(status, given, size);
  assert(batch->report->now.replies == 1);
  return batch->report->output_size == 0 ? NULL : batch->report->output;
}

static void check_success(uint32_t size) {
  const uint8_t *sent = send_reply(FS_OK, size);
  uint32_t known = usual->head.tag == 'k' ? usual->head.size : 0;
  bool is_usual = usual->head.tag == 'k' && size == known && !memcmp(given, usual->payload, size);
  assert(is_usual == (sent == NULL));
  if (is_usual) return;

  uint32_t piece_size = load_le32(sent + 5) - 8, from = load_le32(sent + 13);
  uint32_t to = from + piece_size;
  assert(sent[0] == 'k' && load_le32(sent + 1) == 0 && load_le32(sent + 9) == size);
  assert(batch->report->output_size == 17 + piece_size && to <= size);
  assert(memcmp(sent + 17, given + from, piece_size) == 0);
  assert(from <= known && memcmp(given, usual->payload, from) == 0);
  assert(to == size || (size <= known && !memcmp(given + to, usual->payload + to, size - to)));
}

/* With one wrong byte anywhere or none, and then with a second. */
static void check_successes(uint32_t size) {
  for (uint32_t first = 0; first <= size; first++) {
    given[first] ^= 1;
    check_success(size);
    EACH_EDGE(second) {
      given[second] ^= 2;
      check_success(size);
      given[second] ^= 2;
    }
    given[first] ^= 1;
  }
}

static void check_errors(void) {
  for (uint32_t code = FS_DAMAGED; code <= FS_OTHER + 1; code++) {
    const uint8_t *sent = send_reply((fs_status)code, 0);
    assert((sent == NULL) == (usual->head.tag == 'e' && usual->head.number == code));
    assert(!sent || (sent[0] == 'e' && load_le32(sent + HEADER_SIZE) == code));
  }
}

int main(void) {
  usual = calloc(1, sizeof(message) + MOST);
  for (int at = 0; at < MOST; at++) given[at] = usual->payload[at] = (uint8_t)(at % 251);
  batch = &(batch_state){.operations = &(operation){&request, usual}};
  batch->report = calloc(1, sizeof(report) + 2 * MOST);

  usual->head = (header){'e', FS_MISSING, 0};
  check_errors();
  EACH_EDGE(size) check_successes(size);

  EACH_EDGE(usual_size) {
    usual->head = (header){'k', 0, usual_size};
    check_errors();
    EACH_EDGE(size) check_successes(size);
  }
}

#else
int main(void) {}
#endif
