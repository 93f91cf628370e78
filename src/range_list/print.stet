// Prints a set as a range list, either into a new Text or a character at a time.

part of core_set

// Each run of cores is one range, lowest first, and the empty set is an empty text.
pub CoreSet is Shown {
  fn text(self) -> Text {
    claim terminates
    claim never panics
    claim result == @listing()
    claim same as CoreSet.plain_text

    ends = @without(@shifted_down())
    printed = ends.union(@without(@shifted_up()))
    var list = List.filled(4 * printed.count(), u8(0)), size: Size = 0
    for index in 0..4 {
      invariant size + 4 * printed.count_from(index) <= list.size
      invariant list[..size] == @pieces_below(64 * index)

      @put_word(index, printed.word(index), ends.word(index), edit list, edit size)
    }

    list.truncate(max(size - 1, 0))
    proof listing_is_ascii(self)
    prove list == @listing()
    list.into_text() else panic("a range list is ASCII")
  }
}

// Adds the pieces for one word, given its cores that start or end a run, and those that end one.
inline fn CoreSet.put_word(
  self,
  index: WordIndex,
  printed: u64,
  ends: u64,
  edit list: [u8],
  edit size: Size,
) {
  proved require every bit in 0..64 {
    has_bit(ends, bit) == @ends_run(64 * index + bit)
      and has_bit(printed, bit) == (has_bit(ends, bit) or @starts_run(64 * index + bit))
  }

  proved require size + 4 * printed.count_ones() <= list.size
  proved require list[..size] == @pieces_below(64 * index)
  claim never panics
  claim size <= old size + 4 * printed.count_ones()
  claim list[..size] == @pieces_below(64 * index + 64)

  var left = printed
  spec var done = 0
  while left != 0 {
    decreases left
    invariant 0 <= done <= 64 and every bit in 0..64 {
      has_bit(left, bit) == (done <= bit and has_bit(printed, bit))
    }

    invariant size + 4 * left.count_ones() <= old size + 4 * printed.count_ones()
    invariant list[..size] == @pieces_below(64 * index + done)

    bit = left.trailing_zeros()
    proof lowest_bit_is_first(left)
    proof no_pieces_between(self, 64 * index + done, 64 * index + bit)
    separator = '-' - u8((ends >> bit) & 1)  // A comma is one below a dash.
    prove @piece(64 * index + bit) == decimal(64 * index + bit) + [separator]
    put_number(64 * index + bit, separator, edit list, edit size)
    proof lowest_bit_is_cleared(left)
    left &= left - 1
    spec done = bit + 1
  }

  proof no_pieces_between(self, 64 * index + done, 64 * index + 64)
}

// Prints the same text a character at a time, for callers that have no heap.
pub fn CoreSet.write(self, push: fn(Ascii)) {
  claim terminates

  var left = self
  var sent: Sent = proof_only([])
  spec var done = 0
  proof if @is_empty() { listing_is_complete(self, sent, done) }
  while left.take_run() is some((first, last)) {
    decreases max_cores - (left.first() else max_cores)
    invariant @is_rest(left, done) and @is_written(left, done, sent)

    proof run_is_written(self, done, sent, first, last, left)
    send_number(first, push, edit sent)
    if last > first {
      send('-', push, edit sent)
      send_number(last, push, edit sent)
    }

    if not left.is_empty() { send(',', push, edit sent) }
    spec done = last + 1
  }

  prove sent == @listing()
}

// All that write has pushed so far. Only its proof keeps this.
type Sent = ProofOnly<List<u8>>

inline fn send(character: Ascii, push: fn(Ascii), edit sent: Sent) {
  push(character)
  sent = proof_only(sent + [character])
}

// It has no loop, so that a proof can follow what each digit does to the caller's buffer.
inline fn send_number(core: Core, push: fn(Ascii), edit sent: Sent) {
  claim sent == old sent + decimal(core)

  if core > 99 { send(Ascii('0' + core / 100), push, edit sent) }
  if core > 9 { send(Ascii('0' + core / 10 % 10), push, edit sent) }
  send(Ascii('0' + core % 10), push, edit sent)
}
