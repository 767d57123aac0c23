// Spaces are what divide a transcript's spellings.
fn is_spelling(bytes: List<u8>) -> Bool { bytes.last() is some(last) and last != ' ' }

fn check_against_map(added: [List<u8>], others: [List<u8>]) {
  var spellings = Spellings.new(), model = Map<List<u8>, WordId>()
  for spelling in added {
    expect spellings.find(spelling) == (model.get(spelling) else no_word)
    if model.has(spelling) { continue }
    word = u32(model.size + 1)
    spellings.add(spelling, word)
    model[spelling] = word
  }

  for spelling in added + others {
    expect spellings.find(spelling) == (model.get(spelling) else no_word)
  }
}

test "the table agrees with a Map" (drawn: List<List<u8>>, other: List<u8>) {
  check_against_map(drawn.filter(is_spelling), [other][..].filter(is_spelling))
}

test "spellings that differ only in one byte, or in their size, are kept apart" {
  var all = List<List<u8>>()
  for size in 1..=25 {
    all.push(List.filled(size, u8(0)))
    for at in 0..size {
      for byte in [u8(1), u8(255)] {
        all.push(List.filled_by(size, i => if i == at { byte } else { 0 }))
      }
    }
  }

  check_against_map(all, [])
}

test "both tables keep their spellings as they grow" {
  prefix = each("", "a rather long ")
  all = List.filled_by(4000, i => "{prefix}{i}".into_bytes())
  check_against_map(all[..3500], all[3500..])
}

test "one table takes in another's spellings, again and again" {
  var large = Spellings.new(), small = Spellings.new()
  all = List.filled_by(3000, i => if i % 3 == 0 { "a rather long {i}" } else { "{i}" })
  for i, spelling in all {
    small.add(spelling, u32(i + 1))
    if [0, 1, 10, 2000, 2999].has(i) { large.take_from(edit small) }
  }

  for i, spelling in all {
    expect large.find(spelling) == i + 1 and small.find(spelling) == no_word
  }
}
