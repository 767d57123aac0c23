// Which page each place is on.
//
// There's a record for every 2,048 places, with the pages that have any of them:
//
//   2 bytes       how many pages
//   4 bytes each  the place before the first page, and then each page's last place
//   2 bytes each  which of the names is that of each page's manuscript
//   names         the pages' and then their manuscripts', made safe to print (strings.stet)
import file_changes { Writer }
import masks
import printf
import ./bad_index { BadIndex }
import ./records { Loaded, Records }
import ./strings

const window_size = 2048

pub data Page { name: Text, manuscript: Size, first_place: Size }

pub inline fn record_of(place: Size) -> Size { place / window_size }

// Each page runs up to the next. Only the last may be blank.
pub fn write(edit out: Writer, pages: [Page], manuscripts: [Text], place_count: Size) -> Records {
  records.write(edit out, place_count.ceil_div(window_size), (number, edit record) => {
    start = number * window_size
    first = max(pages.partition_point(page => page.first_place <= start) - 1, 0)
    end = pages.partition_point(page => page.first_place < min(start + window_size, place_count))
    if first < end {
      end_place = pages.get(end)?.first_place else place_count
      write_window(edit record, pages[first..end], manuscripts, end_place)
    }
  })
}

fn write_window(edit out: List<u8>, pages: [Page], manuscripts: [Text], end_place: Size) {
  out.put_le16(u16(pages.size))
  for page in pages { out.put_le32(u32(page.first_place - 1)) }
  out.put_le32(u32(end_place - 1))

  var names = pages.map(page => printf.replace_control_chars(page.name))
  for i, page in pages {
    if i == 0 or page.manuscript != pages[i - 1].manuscript {
      names.push(printf.replace_control_chars(manuscripts[page.manuscript]))
    }

    out.put_le16(u16(names.size - 1))
  }

  strings.write(edit out, names.map(name => name.bytes))
}

// A page, which has the places after `before`, up to and including `last`. Its name and its
// manuscript's are at these positions in the table of strings `names`.
pub data Found { before: Size, last: Size, names: [u8], name: Size, manuscript: Size }

// `record` is the place's own, and may have other bytes after it.
pub inline fn find(record: [u8], place: u32) -> Found {
  count = Int(record.le16(0) else fail BadIndex.malformed)
  names = record.slice(6 + 6 * count, record.size) else fail BadIndex.malformed

  // Counting takes no branch that depends on the place.
  var page = 0
  if count <= 16 and record.slice(6, 6 + 64) is some(lasts) {
    earlier = masks.bitmask_x16(k => lasts.load_le32(4 * k) < place)
    page = (u32(earlier) & ((u32(1) << count) - 1)).count_ones()
  } else {
    for i in 0..count { page += Int(record.load_le32(6 + 4 * i) < place) }
  }

  if page >= count { fail BadIndex.malformed }

  Found {
    before: record.load_le32(2 + 4 * page),
    last: record.load_le32(6 + 4 * page),
    names,
    name: page,
    manuscript: record.load_le16(6 + 4 * count + 2 * page),
  }
}

// The place's record is among those that were loaded.
pub inline fn at(loaded: Loaded, place: u32) -> Found {
  record = loaded.bytes_from(record_of(place))

  // The records that come next are the likeliest to be wanted next.
  for ahead in [768, 832, 896] { record.prefetch(ahead) }
  find(record, place)
}

// Tells a page from every other in the index, which its name doesn't. Ids are close together, so a
// set of them takes few bits.
pub type Id = u32

// An id is made of the record in which the page ends, and its position there. That's 0 if it began
// in an earlier record, so the later one needn't be loaded.
pub inline fn id_at(loaded: Loaded, place: u32) -> Id {
  page = at(loaded, place)
  last_record = record_of(page.last)
  position = if last_record == record_of(place) { page.name } else { 0 }
  if last_record >= loaded.count or position >= window_size { fail BadIndex.malformed }
  Id.of(position * loaded.count + last_record) else fail BadIndex.malformed
}
