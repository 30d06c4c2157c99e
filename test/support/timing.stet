// Prints the time since `start`, and panics if it's so long that the work must have been quadratic.
pub fn check_time(title: Str, start: MonotonicTime) {
  elapsed = Clock.monotonic() - start
  Console.print("{title}: {elapsed.ms()} ms")
  if elapsed > 10s { panic("{title}: that took too long") }
}
