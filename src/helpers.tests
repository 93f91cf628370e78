// Helpers that several files of tests share.

// The words that a call is refused with, or none if it succeeds.
pub fn refusal<T, E: Shown>(call: fn() -> T fails E) -> Text? {
  _ = call() catch error { return "{error}" }
  none
}
