// Counts what building a machine asks of the heap, for test/memory.py. Only C can give an optimized
// build an allocator of its own.
//
// Each line of input is a room for routes, and then r and Layout.regular's four counts, or else n
// and Layout.new's three lists. A list is its size, and then four words for each set. Each line of
// output is the size of the Machine itself, the most heap that was held at once, and all that was
// asked for.

#include "heap.h"
#include <inttypes.h>
#include <stdio.h>
#include <stdlib.h>
#include <string.h>

typedef union { size_t size; max_align_t alignment; } Header;

static size_t held, most_held, asked_for;

static void *allocate(size_t size) {
  Header *header = calloc(1, sizeof(Header) + size);
  if (!header) abort();
  header->size = size;
  asked_for += size;
  held += size;
  if (held > most_held) most_held = held;
  return header + 1;
}

static void release(void *block) {
  Header *header = (Header *)block - 1;
  held -= header->size;
  free(header);
}

// A block never grows in place, since a kernel's allocator may not manage that.
static void *resize(void *block, size_t size) {
  size_t old_size = ((Header *)block - 1)->size;
  void *moved = memcpy(allocate(size), block, old_size < size ? old_size : size);
  release(block);
  return moved;
}

static uint64_t read_number(void) {
  uint64_t number;
  if (scanf("%" SCNu64, &number) != 1) abort();
  return number;
}

static void build_regular(int64_t room, heap_Machine *machine) {
  int64_t counts[4];
  for (int i = 0; i < 4; i++) counts[i] = read_number();
  heap_build_regular(counts[0], counts[1], counts[2], counts[3], room, machine);
}

static void build_listed(int64_t room, heap_Machine *machine) {
  static heap_CoreSet sets[3][256];
  heap_CoreSetSlice lists[3];
  for (int i = 0; i < 3; i++) {
    lists[i] = (heap_CoreSetSlice){sets[i], read_number()};
    for (heap_CoreSet *set = sets[i]; set < sets[i] + lists[i].size; set++) {
      set->word0 = read_number();
      set->word1 = read_number();
      set->word2 = read_number();
      set->word3 = read_number();
    }
  }

  heap_build_listed(lists[0], lists[1], lists[2], room, machine);
}

int main(void) {
  static const heap_Allocator counting = {allocate, allocate, resize, release};
  heap_use_allocator(&counting);

  long room;
  char kind;
  while (scanf("%ld %c", &room, &kind) == 2) {
    heap_Machine machine;
    most_held = asked_for = 0;
    (kind == 'r' ? build_regular : build_listed)(room, &machine);
    printf("%zu %zu %zu\n", sizeof machine, most_held, asked_for);
    heap_drop_Machine(&machine);
  }
}
