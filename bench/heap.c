// Counts what building a machine asks of the heap, for test/memory.py. Only C can give an optimized
// build an allocator of its own.
//
// Each line of input is a room for routes, and then Layout.regular's four counts. Each line of
// output is the size of the Machine itself, and the most heap that was held at once.

#include "heap.h"
#include <stdio.h>
#include <stdlib.h>
#include <string.h>

typedef union { size_t size; max_align_t alignment; } Header;

static size_t held, most_held;

static void *allocate(size_t size) {
  Header *header = calloc(1, sizeof(Header) + size);
  if (!header) abort();
  header->size = size;
  held += size;
  if (held > most_held) most_held = held;
  return header + 1;
}

static void release(void *block) {
  Header *header = (Header *)block - 1;
  held -= header->size;
  free(header);
}

// A block never grows in place, since a kernel's allocator may not manage that.
static void *resize(void *block, size_t size) {
  size_t old_size = ((Header *)block - 1)->size;
  void *moved = memcpy(allocate(size), block, old_size < size ? old_size : size);
  release(block);
  return moved;
}

int main(void) {
  static const heap_Allocator counting = {allocate, allocate, resize, release};
  heap_use_allocator(&counting);

  long room, groups, caches, cores, siblings;
  while (scanf("%ld %ld %ld %ld %ld", &room, &groups, &caches, &cores, &siblings) == 5) {
    heap_Machine machine;
    most_held = 0;
    heap_build_regular(groups, caches, cores, siblings, room, &machine);
    printf("%zu %zu\n", sizeof machine, most_held);
    heap_drop_Machine(&machine);
  }
}
