# handsearch

Searches machine-read manuscripts. The machine offers several rival words for each place on a page, each with a penalty. handsearch indexes them all, and finds a phrase wherever consecutive places offer its words within a total allowance.

    $ stet release -o out/handsearch
    $ out/handsearch build example/letters.txt -o out/letters.idx
    $ out/handsearch search out/letters.idx the king of --allowance 3
    1	Letters 12	f.3r word 6 to f.3v word 2	the king [of|if]
    3	Letters 12	f.3r word 1	the [king|ring] of

The columns are the total penalty, the manuscript, the page reference and the phrase, with tabs between them. `[king|ring]` marks a departure: the match reads "king" where the likeliest reading is "ring". Lower penalties come first, and ties are in reading order. The allowance (`-a`) is 0 unless you give one. Case is ignored.

`build` takes any number of transcripts, or `-` for standard input. The exit code is 0 for success, 1 if a search found nothing, and 2 for a failure. A search that can't write its results, as on a full disk, exits with 2 and says why. If its reader closes the pipe early, as `head` does, it ends quietly with 141.

Each transcript has to have a `manuscript` line. One that's empty, or has only blank lines, comments and byte-order marks, fails the build, and any old index stays. So a dead pipe, as when `zcat` can't open its file in `zcat letters.gz | handsearch build - -o index`, does no harm. But a pipe that breaks partway can't be told from a short transcript, and the index is then replaced by one of the part that arrived. If that could happen, unpack to a file first.

A build that exits with 2 has left the old index as it was. Once the new one is in place it exits with 0, and the index is safe from a power cut, unless the disk reported an error and the build warned on standard error:

    handsearch: INDEX: the new index is in place, but may not survive a power cut

Rarely, that warning comes with the old index still in place.

## Patterns
With `--pattern` (`-p`), each word of the phrase is a pattern for exactly one place, so one search finds every spelling.

    $ out/handsearch search out/letters.idx -p 'the (k|r)(i|y)ng(e|) of' -a 3
    0	Letters 12	f.3r word 1	the ring of
    1	Letters 12	f.3r word 6 to f.3v word 2	the king [of|if]

| Write | For |
|-|-|
| `*` | Any run of characters, or none |
| `?` | Exactly one code point of the folded word, so é is one and ß is two |
| `king\|rex` | Either choice |
| `k(i\|y)ng(e\|)` | Choices for part of a word, which may be empty. Any choice may have `*` and `?` |
| `why\?` | The character after the `\`, as a plain one. Every other character stands for itself |

**Put the phrase in single quotes,** or the shell will take `*` and `?` for file names, `|` for a pipe, and the brackets and `\` for its own. For an apostrophe, use double quotes, as in `"k?ng's"`. Inside those, write `\\\\` for a plain backslash, and take care with `$`, `` ` `` and `!`.

A pattern is bad if its round brackets are unmatched or nested, if a choice outside them is empty, or if it ends in a lone `\`. The search then prints nothing, quotes the first bad pattern and exits with 2.

A pattern fits a reading if it fits its whole word, or what's left once any number of these marks are dropped from its start and its end, leaving at least one character:

    . , ; : ! ? / ( ) [ ] " ' ‘ ’ “ ” « » · ¶

So `king` fits `king,` and `“king!”`, but not `king's` or `kingdom`. The pattern's own marks count, so `king,` fits `"king,"` and not `king`. A lone `*` fits any place that has a reading.

Where several readings of a place fit, the one with the lowest penalty is used. On a tie it's the likeliest reading if that fits, and else the first in code-point order. So a starting place gives at most one line, which shows the words that were used, folded and with their punctuation, as in `the [kyng,|ring] of`. All else is as for a plain search. Without the option, no character is special and punctuation counts.

## One line for each page
With `--one-per-page`, a search lists only the first of its results that start on each page. That's the page's cheapest match, and of those the earliest, so raising the allowance only adds pages.

    $ out/handsearch search out/letters.idx the king -a 3
    0	Letters 12	f.3r word 6 to f.3v word 1	the king
    3	Letters 12	f.3r word 1	the [king|ring]
    $ out/handsearch search out/letters.idx the king -a 3 --one-per-page
    0	Letters 12	f.3r word 6 to f.3v word 1	the king

A match belongs to the page where it starts. So this line stands for f.3r alone, and f.3v would have its own if a match started there. Pages of different manuscripts are different pages, even if they have the same name. The lines that are kept, their order and the exit codes are as without the option. It works with `--pattern` too.

## Transcripts
A transcript is UTF-8 text, like [example/letters.txt](example/letters.txt). Its lines end with LF or CR LF, and one that ends with CR alone is refused. So is any line that holds U+0085, U+2028 or U+2029, which other programs use to end lines. Blank lines are ignored, and each other line is one of these:

| Line | Meaning |
|-|-|
| `manuscript NAME` | Begins a manuscript. Each file starts with one |
| `page NAME` | Begins a page of it |
| `ring:0 king:3` | One place, with each rival reading and its penalty |
| `?` | A place where nothing could be read. No phrase runs through it |
| `# TEXT` | A comment |

A file or a pipe may lack its last line ending. But if `cat` joins another file to such a one, two lines become one, and the next file's `manuscript` line can vanish into a comment or a name. So a comment or a name is refused if it has `manuscript` and a space straight after an ASCII letter, a digit or a full stop, ignoring byte-order marks. `# endmanuscript B` is refused, and `# see (manuscript B)` isn't. Nor is `# endmanuscript<TAB>B`, though in a name a tab counts as a space.

**That doesn't catch every join.** It misses one where the comment or the name ended in any other character, as `# done!` and `page 12 (verso)` do, or where the next file doesn't begin with `manuscript` and a space. Pages can then be filed under the wrong manuscript, with no warning. So give `build` the files themselves, or join them with `awk 1`, which ends each one's last line:

    $ awk 1 first.txt second.txt | out/handsearch build - -o index

## Unseen characters and white space
A reading's word and a phrase are read as if these weren't there, and results show words without them: the soft hyphen (U+00AD), spaces of no width (U+200B, U+2060, U+FEFF) and direction marks (U+061C, U+200E, U+200F, U+202A to U+202E, U+2066 to U+2069). A reading or a phrase that's left with no word is refused. The joiners U+200C and U+200D still count, and names of manuscripts and pages are left as they are.

A phrase is divided at any Unicode white space, such as a no-break space. In a transcript, only spaces, tabs and form feeds part the readings, and a reading whose word holds any other white space is refused. Names and comments may hold it, apart from the line endings above.

Earlier versions kept all of these characters in an index's words. Such an index still opens, but words that hold them may not be found until you build it again. Until then, one that's shown as the likeliest reading is shown as it was before.

## The index
A search looks its words up in a sorted vocabulary, which leads to their places. The archive is cut into segments of about four million places. In each, a word's places are split into tiers by penalty (0, 1, 2 to 3, 4 to 7 and so on, up to 64 or more), and packed in blocks of up to 128 behind a skip table. A search starts from its rarest words, opens only the tiers that it can afford, and reads only the blocks that could hold a match. Every 1 KB has a checksum, which is checked as it's read. The top of src/index.stet gives the format, and names the modules that have the rest.

A pattern search reads the whole vocabulary to find the words that fit, however many there are, and then the blocks that could hold any of them. It needs nothing more in the index.

An index in the first format, which early versions wrote, still serves plain searches, at those versions' speed, by the code in src/v1. Build it again to use `--pattern` or `--one-per-page`, or to get the speed below. The code there that wrote such an index is now only used by the tests, as a plain version to compare with.

## Speed
These times are for a made-up archive of 200,000 pages (50 million places, 3 million spellings, 1 GB of text), on four shared cores. They vary by about a quarter from run to run.

| | Time | Memory | Before tuning |
|-|-|-|-|
| A build, which writes 521 MB | 1.5 s | 265 MB | 21 s and 2,500 MB, writing 470 MB |
| 1,000 searches, with their 38 million results read from a pipe | 2.1 s | up to 45 MB | 34 s and 260 MB |

Half of the searches take under 1 ms, most of which is starting the program. The slowest, with four million results, takes about 80 ms. A build's memory grows with the vocabulary, the pages and the number of rivals at a place: with 30 at each it's about 1.5 GB. A search's grows with its results, and with the places where part of the phrase fits. Both use every core, unless STET_CORES sets a limit.

These pattern searches are on the same archive, with an allowance of 20 and their results read from a pipe. Its commonest words are `ok` and `bj`.

| Phrase | Time | Memory |
|-|-|-|
| `ok *qx(y\|z)`, whose second pattern fits some 200 words | 0.08 s | 25 MB |
| `?? ??`, where each fits 676 words, with 1.8 million results | 0.45 s | 215 MB |
| The 300 commonest words as choices, twice over, with 16 million results | 2 s | 750 MB |
| `ok * bj` | 0.4 s | 110 MB |
| A pattern with twenty stars, or twenty pairs of brackets | 0.04 s | under 20 MB |
| `*(NAME\|NAME\|…)`, with 2,000 names | 0.2 s | 70 MB |
| `*NAME*\|*NAME*\|…`, with 500 | 0.07 s | 30 MB |
| `*a*aqz\|*b*bqz\|…`, to z | 0.4 s | 60 MB |
| `*` alone, with 50 million results | 3.3 s | 1,300 MB |

Reading the vocabulary takes about 0.02 s. Beyond that, time and memory grow with the number of places that offer a fitting word, and with the results. So patterns that fit most of the text take over a second, even if that's only a few hundred words. Each lone `*` adds about 0.25 s and 50 MB.

**A pattern is still slow if hundreds of its choices are under way at once, in every word.** Choices count as one for as long as they begin alike, so the lists above aren't. These are:
- Choices that each have brackets of their own, which may be empty, beside a first star. 500 like `(fitz|)*william|(mac|)*robert|…` take about 3 s, and 2,000 take 90 s. `*(fitz|)william|…` is no better. Leave out the brackets, since the star covers them, or search for 250 at a time.
- Choices with stars between most of their letters. 500 like `*w*i*l*l*i*a*m|…` take 1.3 s.

With `--one-per-page`, a search still finds every match, and so needs about the same memory. It takes about as long, or less if many lines are dropped: the 1,000 searches take about a sixth less time, and `*` alone a quarter less. It gains least with tens of thousands of results that are mostly on different pages, where it can take a few milliseconds longer.

To repeat the measurements:

    $ stet build -o tmp/handsearch && stet build bench/make_load.stet -o tmp/make_load
    $ cd tmp && ./make_load
    $ python3 ../bench/time_load.py ./handsearch build index
    $ python3 ../bench/time_load.py ./handsearch pipe index
    $ python3 ../bench/time_load.py ./handsearch patterns index
    $ python3 ../bench/time_load.py ./handsearch pipe index --one-per-page

## What's proved
A rule about a search holds if the search ends without a failure. That a search of a good index never fails is only tested.

### Searching
The rules about finding matches suppose that the index has exactly the transcripts' readings. **That a build writes such an index is only tested.** So are reading the command line, looking words up, and everything on a printed line but its total: the manuscript, the page reference, the words and their marks.

- **A plain search finds exactly the right matches.** A phrase is found just where consecutive places offer its words within the allowance. Each match is there once, with the right total. Lower totals come first, and ties are in reading order. Words that are only offered as rivals at one place are never found as a phrase.
- **A pattern search finds what plain searches for every combination of the fitting words would.** Each starting place is there once, with its lowest total, in the same order. The index isn't opened until every pattern is accepted. Which words a pattern fits, and which patterns are bad, are only tested.
- **`--one-per-page` keeps exactly one match for each page on which one starts.** It's the cheapest, and of those the earliest. The matches that are kept are unchanged, and stay in order. Telling which page a place is on is only tested.
- **Raising the allowance loses nothing,** in any of these searches. Each result stays, with its total, and any new one costs more than the old allowance.
- **Each result is printed as a line that begins with its total, cheapest first.** Even if the index is wrong, no total is above the allowance. It's only tested that lines which tie are printed in reading order, and that no name or word breaks a line in two. The proof trusts Stet's library to pass on the work of several cores in order.

[src/rules.stet](src/rules.stet) states the first four. `search.find`, `pattern_search.find`, `page_firsts.keep` and `Printer.print` have the claims, and the longer proofs are in src/proofs.

### Unseen characters
- **Just the characters that are listed above are removed from a phrase,** before it's divided into words. So adding one anywhere leaves the same phrase, for an index of either format. That a build removes them too, and where a phrase is divided, are only tested.

### The index file
- **A packed block of places reads back as it was written,** with its penalties and departures. Blocks and skip tables are laid out as a search expects, and a build works out a penalty's tier as a search does.
- **A search only uses bytes whose checksum matched,** each from its right place in the file, if the file doesn't change meanwhile. That checksums notice damage, and the check of the file's header, are only tested.
- **A build replaces a file all at once, or not at all,** and the program writes in no other way. It only starts if a check says that the file may be replaced, and only succeeds if that check passes again once the new index is written. That this check tells an index from other files is only tested. A file that's saved in the moment after the second check would still be replaced.
- **The new index is synced before it replaces the old one, and once the replacement has succeeded, the build doesn't fail.** It's only counted as safe from a power cut if a sync of a folder then succeeds too. That it's the right folder, the exit code and the warning are only tested.

### An index in the first format
The rules above about searching and about reading an index don't cover it. It's proved that its matches have lower totals first, and that none is above the allowance. Some steps are proved too: joining one more word keeps just the matches that are offered it and can afford it, and merging and sorting matches lose none and invent none. That the whole search finds the right matches is only tested.

## What's only tested
- That a build reads transcripts rightly, gives rivals one place and neighbors consecutive ones, and stores each reading once. The stored lists of generated archives are all compared with what their transcripts offer.
- That words are found in the vocabulary, and that references and marks are right. The whole output is compared with a plain scan, on generated archives and on one of 4.5 million places.
- That odd and faulty transcripts give the same results, or the same mistake and line, as the plain reader in src/v1. That byte-order marks and line endings don't change the index, or else are refused.
- That joined files give the index of their whole lines, or are refused where two lines ran together, within the limit that's given above.
- That a transcript with no manuscript fails the build, and that the first faulty transcript is the one reported.
- That unseen characters change neither an index nor what a search prints, that any white space divides a phrase, and that a word which a build accepts is found whole. Every character is tried inside a word, and phrases are tried on both formats.
- That raising the allowance only adds lines, after those already printed, and changes none, with or without `--one-per-page`.
- That a pattern fits the right words, and that a line shows the right ones. Generated patterns are compared with a model that tries every way to match. A pattern search's whole output is compared with a plain scan, and its places and totals with those of plain searches for every combination.
- That two places count as one page just if they're on the same page, whatever its length or its name. The whole output with `--one-per-page` is compared with a plain scan's, from which the repeated pages were struck out.
- That damage to an index is reported: with any one byte of a small index changed, a search prints the right answer, or nothing but the failure. An index that's forged with matching checksums can give wrong answers, and is only tested not to crash a search.
- That a killed build leaves the old index or the new one, and that builds and searches can run at once. That a build's exit code and warning say which index is there, whichever call to a simulated disk fails.
- That a failure to write results is reported alike, from one line to 150 MB, and that long lists of choices are quick.
