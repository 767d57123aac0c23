import io
import system { FakeDisk }
import ./parts { PartFile }

with Fs, Disk, FileInfo, FileControl = FakeDisk.new()

test "each place is found on its own page, whether pages are short or span records" {
  starts = [1, 2, 3, 2047, 2048, 2049, 7000, 8192]
  place_count = each(8192, 8193)
  all = List.filled_by(starts.size, i => Page {
    name: "p\u{7}{i}",
    manuscript: i / 2,
    first_place: starts[i],
  })

  var written = List<Records>()
  parts.save("file", (edit out) => {
    written.push(write(edit out, all, ["A", "B", "C", "D"], place_count))
    []
  })

  file = PartFile.new(io.open("file"))
  for place in [1, 2, 3, 2046, 2047, 2048, 2049, 4096, 6999, 7000, 8191, place_count - 1] {
    i = try starts.find_last_where(start => start <= place)
    record = written[0].read(file, record_of(place))
    page = find(record, u32(place))
    expect page.before + 1 == starts[i] and page.last + 1 == (starts.get(i + 1) else place_count)
    expect strings.get(page.names, page.name) == "p\u{fffd}{i}".bytes
    expect strings.get(page.names, page.manuscript) == [u8('A' + i / 2)]
  }
}
