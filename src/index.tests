import random
import system { FakeDisk }
import ./builder { Sizes }
import ./fixtures { built, first_chunks, forged, open_index }
import ./model { draw_lines }
import ./results { output_of, pattern_output_of }

with Fs, Disk, FileInfo, FileControl = FakeDisk.new()

// Checksums stop accidents, but anyone can write a file whose checksums match.
test "an index that's been altered and given new checksums can't crash or hang a search" {
  set_time_limit(120s)
  var rng = random.new(7), refused = 0, tried = 0
  good = built(model.transcript_of(draw_lines(edit rng, 30, 9)), Sizes { segment: 20 })
  for chunk in first_chunks() {
    for at in chunk.start..min(chunk.end, chunk.start + 250) {
      for byte in [0, 0x7f, 0xff, good[at] ^ 1, good[at] ^ 0x20] {
        io.save("index", forged(good, chunk, at, byte), durable: false)
        tried += 1
        {
          stored = open_index()
          _ = output_of(stored, ["a", "b"], 99)
          _ = output_of(stored, ["c"], 99)
        } catch BadIndex(bad) {
          // A changed reference leads to bytes whose checksums don't match.
          expect bad is :malformed | :bad_checksum
          refused += Int(bad is :malformed)
        }

        _ = pattern_output_of(open_index(), ["a|b", "*"], 99) catch BadIndex(bad) {
          expect bad is :malformed | :bad_checksum
        }

        _ = output_of(open_index(), ["a"], 99, one_per_page: true) catch BadIndex(bad) {
          expect bad is :malformed | :bad_checksum
        }
      }
    }
  }

  expect refused > tried / 10
}
