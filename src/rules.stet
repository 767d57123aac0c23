// The spec's rules, in words that know nothing of the index.
import ./blocks { WordId }

// The penalty of each word at each place that offers it. Places are numbered in reading order.
pub spec data Archive { penalties: SpecMap<(WordId, Int), Size> }

pub spec fn Archive.offers(self, word: WordId, place: Int) -> Bool { @penalties.has((word, place)) }

pub spec fn Archive.penalty(self, word: WordId, place: Int) -> Int {
  claim result >= 0

  @penalties.get((word, place)) else 0
}
