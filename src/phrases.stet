// What a search looks for, which is either plain words or patterns.
import ./patterns { Pattern }

pub type Phrase = plain(spellings: [Str]) | patterns(List<Pattern>)

pub fn Phrase.word_count(self) -> Size {
  match self {
    :plain(spellings) => spellings.size
    :patterns(all) => all.size
  }
}
