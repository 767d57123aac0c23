# Notes

## Rules that must always hold
1. A phrase is found exactly when consecutive places offer its words, with penalties that add up to no more than the allowance.
2. Two rival readings of one place never count as neighbors.
3. Raising the allowance never loses a result. In every kind of search it only adds lines, after those already printed, and never changes one.
4. Lower penalties always come first.
5. A result names the page that it's really on, and marks exactly the words that depart from the likeliest reading.
6. A damaged index is reported, and never gives a wrong answer.
7. A build that fails leaves the old index as it was. One that succeeds without a warning survives a power cut.
8. A build that's given a transcript with no manuscript fails.
9. Adding the unseen characters that README.md lists to the words of a transcript or a phrase never changes the results.
10. A word that a build accepts is never cut in two when it's searched for.
11. A pattern search finds exactly the starting places that plain searches for every combination of the fitting words would find, each once, at the lowest of their totals.
12. `--one-per-page` only chooses among the lines that the search prints without it. Every page on which a match starts is listed exactly once, and no other page is.
13. A search that can't write its results exits with 2 and says why, however many there are. A reader that closes the pipe early isn't such a failure.

## Other rules
- A phrase runs on from one page to the next, and never from one manuscript into another.
- Penalties count as given. So if a place's likeliest reading has a penalty of 2, a phrase through it needs an allowance of at least 2.
- Of readings that share the lowest penalty, the first listed is the likeliest. A match through any of the others is marked as a departure.
- Words match however an accent was typed, though accents still count. A long s (ſ) matches s, and ß matches ss. Turkish İ and ı don't match i and I. Results show words in that folded form.
- A reading's penalty follows its last colon, so a word may contain colons.
- A word that's offered twice at one place counts once, with its lower penalty. So do two readings that differ only in case or in unseen characters.
- Unseen characters are only ignored in a reading's word and in a phrase. One that stands alone on a line of readings, is in a penalty, or touches the `manuscript`, `page`, `?` or `#` that begins a line is a mistake, apart from a byte-order mark before a word.
- A phrase may be one argument or several. Put `--` before a word that begins with a hyphen.
- A pattern is folded before it's read, as any word of a phrase is. So an accent that's typed after `*`, `?` or a bracket is a character of its own.
- A bad pattern is reported before the index is opened. It's quoted as it was typed, less any unseen characters, along with its first fault from the left.
- `()` and `(|)` are good patterns, though they fit no word.
- A pattern is tried on a word's own characters, and not on the U+FFFD that's printed for a control character.
- A page's words are numbered from 1, and a `?` place takes a number too. A blank page doesn't stop a phrase.
- Matches may overlap, and each is listed, unless `--one-per-page` leaves it out.
- If an index in the first format is given both `--pattern` and `--one-per-page`, its refusal names both.
- Two manuscripts can't share a name, and nor can two pages of one manuscript, since a reference would be ambiguous. So a manuscript that's in several files has to be joined and piped in.
- A byte-order mark is ignored before any word of a transcript, so files that begin with one can be joined.
- The first mistake in a transcript stops the build, which names its file and line.
- A build writes to a hidden file beside the index, whose name ends in `.saving~`. If the build is killed, that file may be left, and can be deleted.
- The same transcripts in the same order give the same index, byte for byte, whether they're files or piped in.
- A search only notices damage in the parts that it reads. It reads them all before it prints, and exits with 2 if any is damaged. A pattern search reads every word of the vocabulary. With an index in the first format, a search reads as it prints, and the lines before the damage are right.
