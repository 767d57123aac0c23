// What a search looks for, which is either plain words or patterns. Each kind has its own way to
// find matches, and this module chooses between them.
import ./index { Index }
import ./matches { Allowance, Run }
import ./pattern_search
import ./patterns { Pattern }
import ./search

pub type Phrase = plain(spellings: [Str]) | patterns(List<Pattern>)

// Fails with the first pattern that's bad.
pub fn Phrase.new(spellings: [Str], as_patterns: Bool) -> Phrase {
  claim before patterns.parse_all(given) { given == spellings }
  claim if not as_patterns { succeeds and result is :plain(kept) and kept == spellings }
  claim if as_patterns and succeeds {
    last patterns.parse_all returned all and result is :patterns(kept) and identical(kept, all)
  }

  if as_patterns { :patterns(patterns.parse_all(spellings)) } else { :plain(spellings) }
}

pub fn Phrase.word_count(self) -> Size {
  match self {
    :plain(spellings) => spellings.size
    :patterns(all) => all.size
  }
}

// Returns every match, with lower penalties first, and then in reading order.
pub fn Phrase.find(self, stored: Index, allowance: Allowance) -> List<Run> {
  claim if succeeds { matches.is_cheapest_first(result) }

  // It looks up this phrase, and searches for what that gave, with this allowance.
  claim before search.look_up(_, given) { self is :plain(spellings) and spellings == given }
  claim before pattern_search.look_up(_, given) {
    self is :patterns(all) and identical(all[..], given)
  }

  claim before search.find(_, sought, given) {
    given == allowance and last search.look_up returned some(entries) and entries == sought
  }

  claim before pattern_search.find(_, sought, given) {
    given == allowance and last pattern_search.look_up returned some(entries) and entries == sought
  }

  // It returns what that search found. It only goes without one if a word is nowhere.
  claim if succeeds {
    (every search.find returned found { identical(result, found) })
      and every pattern_search.find returned found { identical(result, found) }
  }

  claim if succeeds {
    search.find returned _
      or pattern_search.find returned _
      or (result.is_empty()
        and (search.look_up returned none or pattern_search.look_up returned none))
  }

  match self {
    :plain(spellings) => {
      entries = search.look_up(stored, spellings) else return []
      search.find(stored, entries, allowance)
    }
    :patterns(all) => {
      entries = pattern_search.look_up(stored, all) else return []
      pattern_search.find(stored, entries, allowance)
    }
  }
}
