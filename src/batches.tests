import random

data Reading { word: WordId, penalty: Penalty = 0, place: u32 = 0 }

fn columns(all: [Reading]) -> Readings {
  var readings = Readings {}
  for reading in all { readings.push(reading.word, reading.penalty, reading.place) }
  readings
}

// A slow and obvious version of `deal` and `gather` together.
fn plain_postings(readings: [Reading], shelf: Size) -> List<Posting> {
  var postings = List<Posting>()
  for rivals in readings.chunks_by(reading => reading.place) {
    likeliest = rivals.sorted_by(rival => rival.penalty)[0].word
    for word, offers in rivals.group_by(rival => rival.word) {
      if word % 256 != shelf { continue }
      penalty = offers.sorted_by(offer => offer.penalty)[0].penalty
      tier = [1, 2, 4, 8, 16, 32, 64].count(lowest => penalty >= lowest)
      postings.push(Posting {
        key: (Int(word) / 256 * 8 + tier) * (1 << 22) + offers[0].place,
        penalty,
        departure: if word == likeliest { 0 } else { likeliest },
      })
    }
  }

  postings.sorted_by(posting => posting.key)
}

table Scale | word_step: Int | max_penalty: Int {
  ties      | 1              | 2
  one_shelf | 256            | 100
  wide      | 4099           | 4_294_967_295
}

test "dealing and gathering sorts as the plain version does" (seed: u32, scale: Scale) {
  var rng = random.new(seed), all = List<Reading>(), dealt = List<Batch>(), place: u32 = 0
  for _ in 0..3 {
    var readings = List<Reading>()
    for _ in 0..rng.between(1, 40) {
      place += u32(1 + rng.below(3))
      for _ in 0..if rng.below(10) == 0 { rng.between(6, 30) } else { rng.between(1, 5) } {
        word = u32(1 + rng.below(20) * scale.word_step)
        readings.push(Reading { word, penalty: u32(rng.between(0, scale.max_penalty)), place })
      }
    }

    all.extend(readings)
    first_place = readings[0].place
    dealt.push(deal(columns(readings), first_place))
  }

  for shelf in [0, 1, 4, 7] {
    gathered = gather(dealt, shelf, 20 * scale.word_step / 256 + 1)
    expected = plain_postings(all, shelf)
    expect gathered.postings == expected
    expect dealt.sum(batch => Int(batch.count_on(shelf))) == expected.size
    for row, count in gathered.row_counts {
      expect count == expected.count(posting => posting.key >> 25 == row)
    }
  }
}

test "postings are narrow just when they fit" {
  (penalty, is_narrow) = each((u32(1) << 18, true), (u32(1) << 19, false))
  readings = [Reading { word: 1 << 20, penalty }, Reading { word: 5, place: 255 }]
  batch = deal(columns(readings), 0)
  expect batch.wide.is_empty() == is_narrow
  expect gather([batch], 0, 4097).postings == plain_postings(readings, 0)
}
