import io
import system { FakeDisk }
import ./parts { PartFile }
import ./saving

with Fs, Disk, FileInfo, FileControl = FakeDisk.new()

test "each place is found on its own page, whether pages are short or span records" {
  starts = [1, 2, 3, 2047, 2048, 2049, 7000, 8192]
  place_count = each(8192, 8193)
  all = List.filled_by(starts.size, i => Page {
    name: "p\u{7}{i}",
    manuscript: i / 2,
    first_place: starts[i],
  })

  var written = List<Records>()
  _ = saving.save("file", (edit out) => {
    written.push(write(edit out, all, ["A", "B", "C", "D"], place_count))
    []
  })

  file = PartFile.new(io.open("file"))
  for place in [1, 2, 3, 2046, 2047, 2048, 2049, 4096, 6999, 7000, 8191, place_count - 1] {
    i = try starts.find_last_where(start => start <= place)
    record = written[0].read(file, record_of(place))
    page = find(record, u32(place))
    expect page.before + 1 == starts[i] and page.last + 1 == (starts.get(i + 1) else place_count)
    expect strings.get(page.names, page.name) == "p\u{fffd}{i}".bytes
    expect strings.get(page.names, page.manuscript) == [u8('A' + i / 2)]
  }
}

// These often end a page at the edge of a record, or just beside it.
table PageSize | places: Size {
  single       | 1
  usual        | 250
  almost_full  | 2047
  full         | 2048
  long         | 4097
}

fn check_ids(sizes: [Size]) {
  var all = List<Page>(), place_count = 1
  for size in sizes {
    all.push(Page { name: "p", manuscript: 0, first_place: place_count })
    place_count += size
  }

  var written = List<Records>()
  _ = saving.save("file", (edit out) => {
    written.push(write(edit out, all, ["A"], place_count))
    []
  })

  var wanted = records.Selection.new(written[0]), seen = Set<Id>()
  wanted.add_all()
  loaded = written[0].load(PartFile.new(io.open("file")), wanted)
  for i, page in all {
    id = id_at(loaded, u32(page.first_place))
    expect seen.add(id)
    for place in page.first_place..page.first_place + sizes[i] {
      expect id_at(loaded, u32(place)) == id
    }
  }
}

test "two places have the same id just if they're on the same page" (sizes: [PageSize; 6]) {
  check_ids(sizes.map(size => size.places))
}

test "pages have their own ids, even if each place of a record is a page" {
  check_ids(List.filled(4200, 1))
}
