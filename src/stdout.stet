// Writes results to standard output, for an index of either format.
import io

// The runtime stops a program that has lost 64 MB of output, and doesn't give the cause. So it's
// handed far less at a time, and a failure is noticed before the next.
const max_write_size = 1024 * 1024

// `add` is from `io.with_stdout`.
pub inline fn write(add: fn([u8]) fails io.Error, text: [u8]) {
  for chunk in text.chunks(max_write_size) { add(chunk) }
}
