// Finds a phrase by intersecting its words' lists.
//
// The word with the fewest affordable places proposes where the phrase may start. Each other word,
// from the rarest up, then drops the starts that it doesn't fit, and skips through its own lists to
// do so.
import ./checked_file { CheckedFile }
import ./hits { Allowance, Hit }
import ./index { Entry, Index }
import ./postings { Tier }

// One word of the phrase, with the tiers that a match could use.
data Term { offset: Size, lowest: Size, tiers: List<Tier> }

// Returns the phrase's words, or none if the archive never offers one of them.
pub fn look_up(edit stored: Index, spellings: [Str]) -> List<Entry>? {
  var phrase = List<Entry>()
  for spelling in spellings { phrase.push(try stored.look_up(spelling)) }
  phrase
}

// Returns every match, with lower penalties first, and then in reading order.
pub fn find(edit stored: Index, phrase: [Entry], allowance: Allowance) -> List<Hit> {
  require phrase.size > 0
  claim if succeeds { hits.is_cheapest_first(result) }
  claim if succeeds {
    every hit in result { hit.penalty <= allowance }
  }

  terms = plan(phrase, allowance) else return []

  // Each word that's still to come will cost at least its lowest penalty, so that's held back.
  var held_back: Size = terms[1..].sum(term => Int(term.lowest))
  var found = propose(edit stored.file, terms[0], allowance - held_back)
  for term in terms[1..] {
    if found.is_empty() { break }
    held_back -= term.lowest
    budget = allowance - held_back
    found = hits.extend(found, offers_of(edit stored.file, term, found, budget), budget)
  }

  hits.rank(edit found)
  found
}

// Returns the terms with the rarest first, or none if no match could be within the allowance.
fn plan(phrase: [Entry], allowance: Allowance) -> List<Term>? {
  var terms = List<Term>(), spare = allowance
  for offset, entry in phrase {
    lowest = (try entry.tiers.first()).lowest
    spare = try Allowance.of(spare - lowest)
    terms.push(Term { offset, lowest, tiers: entry.tiers })
  }

  for edit term in terms {
    lowest = term.lowest
    term.tiers.retain(tier => tier.lowest - lowest <= spare)
  }

  terms.sort_by_int(term => term.tiers.sum(tier => Int(tier.count)))
  terms
}

// Returns a hit for each place that offers the word within the budget, in order of start.
fn propose(edit file: CheckedFile, term: Term, budget: Allowance) -> List<Hit> {
  claim if succeeds {
    every hit in result { hit.penalty <= budget }
  }

  var proposed = List<Hit>()

  // With the small tiers first, the large ones are copied the fewest times.
  for tier in term.tiers.sorted_by(tier => tier.count) {
    var more = List<Hit>()
    tier.each(edit file, (place, penalty) => {
      if place >= term.offset and penalty <= budget {
        more.push(Hit { start: place - term.offset, penalty })
      }
    })

    proposed = if proposed.is_empty() { more } else { hits.merge(proposed, more) }
  }

  proposed
}

// Returns the word's penalty at its own place in each hit, where it has one that might be
// affordable.
fn offers_of(edit file: CheckedFile, term: Term, found: [Hit], budget: Allowance) -> List<Size?> {
  var offers = List<Size?>.filled(found.size, none)
  for tier in term.tiers {
    var cursor = tier.open(edit file)
    for i, hit in found {
      if offers[i] is none and hit.penalty <= budget - tier.lowest {
        offers[i] = cursor.seek(edit file, hit.start + term.offset)
      }
    }
  }

  offers
}
