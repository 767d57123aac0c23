# handsearch

handsearch is a command that lets an archive's reading room search manuscripts which a machine has read. The machine is often unsure of old handwriting, so at each *place* on a page, where one word is written, it offers several rival *readings*. Each reading has a *penalty*, which is a whole number, and the one with the lowest is the likeliest.

handsearch indexes all of the readings. It finds a phrase wherever consecutive places offer its words, so long as their penalties add up to no more than the *allowance* that you give it.

## A first search
Run these commands from the top of this project. The first one compiles the program.

    $ stet release -o out/handsearch

The machine's readings come in a text file called a *transcript*. This one has two pages of one manuscript.

    $ cat example/letters.txt
    # One line for each place on the page, with its rival readings and their penalties.
    manuscript Letters 12
    page f.3r
    the:0
    ring:0 king:3
    of:0
    France:1 Frame:2
    ?
    the:0 she:4
    page f.3v
    king:0 kind:2
    if:0 of:1
    Spain:0

The line `ring:0 king:3` says that the second word on page f.3r is most likely "ring", but may be "king". Build an index of the transcript, and then search it:

    $ out/handsearch build example/letters.txt -o out/letters.idx
    $ out/handsearch search out/letters.idx the king of --allowance 3
    1	Letters 12	f.3r word 6 to f.3v word 2	the king [of|if]
    3	Letters 12	f.3r word 1	the [king|ring] of

Each line is one match. It gives the total penalty, the manuscript, the page reference and the phrase, with tabs between them. `[king|ring]` marks a *departure*: the match reads "king" where the likeliest reading is "ring". That costs 3, so an allowance of 2 would find only the first match, which runs on from one page to the next.

## Transcripts
A transcript is UTF-8 text. Blank lines are ignored, and each other line is one of these:

| Line | Meaning |
|-|-|
| `manuscript NAME` | This begins a manuscript, which may be empty. Each transcript has to start with one. |
| `page NAME` | This begins a page of that manuscript. |
| `ring:0 king:3` | This is one place, with each rival reading and its penalty. |
| `?` | This is a place where nothing could be read. No phrase runs through it. |
| `# TEXT` | This is a comment. |

Lines end with LF or CR LF, though the last may lack its ending. A line that ends with CR alone is refused. So is any line that holds U+0085, U+2028 or U+2029, which other programs use to end lines.

Only spaces, tabs and form feeds part the readings of a place. A reading whose word holds any other white space, such as a no-break space, is refused. Names and comments may hold it, apart from the line endings above.

## Building an index
    handsearch build TRANSCRIPT... -o INDEX

`build` takes any number of transcripts, or `-` for standard input. It exits with 0 once the new index is in place, and the index is then safe from a power cut. If it fails, it says why, exits with 2 and leaves any old index as it was.

A transcript that's empty, or has only blank lines, comments and byte-order marks, fails the build. So a dead pipe does no harm, as when `zcat` can't open its file in `zcat letters.gz | handsearch build - -o index`.

If `cat` joins a file to one that lacks its last line ending, two lines become one, and a `manuscript` line can vanish into a comment or a name. So a comment or a name is refused if it has `manuscript` and a space straight after an ASCII letter, a digit or a full stop, ignoring byte-order marks. `# endmanuscript B` is refused, and `# see (manuscript B)` isn't. Nor is `# endmanuscript<TAB>B`, though in a name a tab counts as a space.

If the disk reports an error while the index is being put in place, the build may exit with 0 and print this warning on standard error:

    handsearch: INDEX: the new index is in place, but may not survive a power cut

Rarely, the warning comes with the old index still in place. That happens if the disk fails to replace the file, and then can't be read to see which index is there. In either case, build it again once the disk is working.

## Searching
    handsearch search INDEX WORD... [-a N] [-p] [--one-per-page]

The allowance (`--allowance` or `-a`) is 0 unless you give one. Matches with lower totals come first, and ties are in reading order. Case is ignored.

A search exits with 0 if it found something, 1 if it found nothing, and 2 if it failed. One that can't write its results, as on a full disk, exits with 2 and says why. If its reader closes the pipe early, as `head` does, it ends quietly with 141.

### Patterns
With `--pattern` (`-p`), each word of the phrase is a pattern for exactly one place, so one search finds every spelling.

    $ out/handsearch search out/letters.idx -p 'the (k|r)(i|y)ng(e|) of' -a 3
    0	Letters 12	f.3r word 1	the ring of
    1	Letters 12	f.3r word 6 to f.3v word 2	the king [of|if]

| Write | For |
|-|-|
| `*` | Any run of characters, or none |
| `?` | Exactly one code point of the folded word, so é is one and ß is two |
| `king\|rex` | Either choice |
| `k(i\|y)ng(e\|)` | Choices for part of a word, which may be empty. Any choice may have `*` and `?` |
| `why\?` | The character after the `\`, as a plain one. Every other character stands for itself |

**Put the phrase in single quotes,** or the shell will take `*` and `?` for file names, `|` for a pipe, and the brackets and `\` for its own. For an apostrophe, use double quotes, as in `"k?ng's"`. Inside those, write `\\\\` for a plain backslash, and take care with `$`, `` ` `` and `!`.

A pattern is bad if its round brackets are unmatched or nested, if a choice outside them is empty, or if it ends in a lone `\`. The search then prints nothing, quotes the first bad pattern and exits with 2.

A pattern fits a reading if it fits its whole word, or what's left once any number of these marks are dropped from its start and its end, leaving at least one character:

    . , ; : ! ? / ( ) [ ] " ' ‘ ’ “ ” « » · ¶

So `king` fits `king,` and `“king!”`, but not `king's` or `kingdom`. The pattern's own marks count, so `king,` fits `"king,"` and not `king`. A lone `*` fits any place that has a reading.

Where several readings of a place fit, the one with the lowest penalty is used. On a tie it's the likeliest reading if that fits, and else the first in code-point order. So a starting place gives at most one line, which shows the words that were used, folded and with their punctuation, as in `the [kyng,|ring] of`. All else is as for a plain search. Without the option, no character is special and punctuation counts.

### One line for each page
With `--one-per-page`, a search lists only the first of its results that start on each page. That's the page's cheapest match, and of those the earliest, so raising the allowance only adds pages.

    $ out/handsearch search out/letters.idx the king -a 3
    0	Letters 12	f.3r word 6 to f.3v word 1	the king
    3	Letters 12	f.3r word 1	the [king|ring]
    $ out/handsearch search out/letters.idx the king -a 3 --one-per-page
    0	Letters 12	f.3r word 6 to f.3v word 1	the king

A match belongs to the page where it starts. So this line stands for f.3r alone, and f.3v would have its own if a match started there. Pages of different manuscripts are different pages, even if they have the same name. The lines that are kept, their order and the exit codes are as without the option. It works with `--pattern` too.

### Unseen characters and white space
A reading's word and a phrase are read as if these characters weren't there, and results show words without them: the soft hyphen (U+00AD), spaces of no width (U+200B, U+2060, U+FEFF) and direction marks (U+061C, U+200E, U+200F, U+202A to U+202E, U+2066 to U+2069). A reading or a phrase that's left with no word is refused. The joiners U+200C and U+200D still count. The names of manuscripts and pages keep their unseen characters, though not all are printed as they are (see [Limits](#limits)).

A phrase is divided at any Unicode white space, such as a no-break space.

## Limits
### In transcripts and builds
- **A comment needs a space after its `#`.** So `#checked:3` is a place, which offers the word "#checked".
- **A pipe that breaks partway can't be told from a short transcript.** The index is then replaced by one of the part that arrived. A pipe that's cut inside a penalty changes that penalty, so `king:15` may be read as `king:1`. If that could happen, unpack to a file first.
- **Not every bad join of two files is caught.** A build misses one where the comment or the name ended in anything but an ASCII letter, a digit or a full stop, as `# done!` and `page 12 (verso)` do, or where the next file doesn't begin with `manuscript` and a space. Pages can then be filed under the wrong manuscript, with no warning. So give `build` the files themselves, or use `awk 1 first.txt second.txt | handsearch build - -o index`, which ends each one's last line.
- **An index holds penalties up to 4,294,967,295, and 4,294,967,296 places,** of which each manuscript uses one extra. A build refuses more.
- **A build can't add to an existing index.** Give it all of the transcripts again.
- **A file that's saved under the index's name at the last moment is lost.** A build only replaces an index or an empty file. It checks that before it starts, and again just before it replaces the file, but it can't see one that's saved after that.

### In searches and results
- **A phrase that isn't UTF-8 can find nothing, with no warning.** That happens if a Latin-1 terminal sends "café".
- **`king's` doesn't find `king’s`,** since the two apostrophes are different characters. `-p 'king?s'` finds both.
- **A direction mark in a name is printed as U+FFFD.** So is a control character in a name or a word.
- **A word's own `[`, `|` and `]` are printed as they are,** so the word `[a|b]` looks like a departure.
- **Patterns that fit most of the text take over a second** on the large archive below, even if they fit only a few hundred words.
- **A pattern is slow if hundreds of its choices are under way at once, in every word.** Choices count as one for as long as they begin alike, so most lists are quick. These two kinds aren't:
  - Choices are slow if each has brackets of its own, which may be empty, beside a first star. 500 like `(fitz|)*william|(mac|)*robert|…` take about 3 s, and 2,000 take 90 s. `*(fitz|)william|…` is no better. Leave out the brackets, since the star covers them, or search for 250 at a time.
  - Choices are slow if they have stars between most of their letters. 500 like `*w*i*l*l*i*a*m|…` take 1.3 s.

### In old or altered indexes
- **An index in the first format, which early versions wrote, only serves plain searches,** at those versions' speed. Build it again to use `--pattern` or `--one-per-page`, or to get the speed below.
- **Earlier versions kept unseen characters and white space in an index's words.** Such an index still opens, but words that hold them may not be found until you build it again. Until then, one that's shown as the likeliest reading is shown as it was before.
- **Checksums only guard against accidents.** An index that's forged with matching checksums can give wrong answers.

## How it works
A search looks its words up in a sorted vocabulary, which leads to their places. The archive is cut into segments of about four million places. In each, a word's places are split into tiers by penalty (0, 1, 2 to 3, 4 to 7 and so on, up to 64 or more), and packed in blocks of up to 128 behind a skip table. A search starts from its rarest words, opens only the tiers that it can afford, and reads only the blocks that could hold a match. Every 1 KB has a checksum, which is checked as it's read. The top of src/index.stet gives the format, and names the modules that have the rest.

A pattern search reads the whole vocabulary to find the words that fit, however many there are, and then the blocks that could hold any of them. It needs nothing more in the index.

The code in src/v1 searches an index in the first format. The code there that wrote one is now only used by the tests, as a plain version to compare with.

## Speed
These times are for a made-up archive of 200,000 pages (50 million places, 3 million spellings, 1 GB of text), on four shared cores. They vary by about a quarter from run to run.

| | Time | Memory | Before tuning |
|-|-|-|-|
| A build, which writes 521 MB | 1.5 s | 265 MB | 21 s and 2,500 MB, writing 470 MB |
| 1,000 searches, with their 38 million results read from a pipe | 2.1 s | up to 45 MB | 34 s and 260 MB |

Half of the searches take under 1 ms, most of which is starting the program. The slowest, with four million results, takes about 80 ms. A build's memory grows with the vocabulary, the pages and the number of rivals at a place: with 30 at each it's about 1.5 GB. A search's grows with its results, and with the places where part of the phrase fits. Both use every core, unless STET_CORES sets a limit.

These pattern searches are on the same archive, with an allowance of 20 and their results read from a pipe. Its commonest words are `ok` and `bj`.

| Phrase | Time | Memory |
|-|-|-|
| `ok *qx(y\|z)`, whose second pattern fits some 200 words | 0.08 s | 25 MB |
| `?? ??`, where each fits 676 words, with 1.8 million results | 0.45 s | 215 MB |
| The 300 commonest words as choices, twice over, with 16 million results | 2 s | 750 MB |
| `ok * bj` | 0.4 s | 110 MB |
| A pattern with twenty stars, or twenty pairs of brackets | 0.04 s | under 20 MB |
| `*(NAME\|NAME\|…)`, with 2,000 names | 0.2 s | 70 MB |
| `*NAME*\|*NAME*\|…`, with 500 | 0.07 s | 30 MB |
| `*a*aqz\|*b*bqz\|…`, to z | 0.4 s | 60 MB |
| `*` alone, with 50 million results | 3.3 s | 1,300 MB |

Reading the vocabulary takes about 0.02 s. Beyond that, time and memory grow with the number of places that offer a fitting word, and with the results. Each lone `*` adds about 0.25 s and 50 MB. [Limits](#limits) describes the patterns that are slow.

With `--one-per-page`, a search still finds every match, and so needs about the same memory. It takes about as long, or less if many lines are dropped: the 1,000 searches take about a sixth less time, and `*` alone a quarter less. It gains least with tens of thousands of results that are mostly on different pages, where it can take a few milliseconds longer.

To repeat the measurements:

    $ stet build -o tmp/handsearch && stet build bench/make_load.stet -o tmp/make_load
    $ cd tmp && ./make_load
    $ python3 ../bench/time_load.py ./handsearch build index
    $ python3 ../bench/time_load.py ./handsearch pipe index
    $ python3 ../bench/time_load.py ./handsearch patterns index
    $ python3 ../bench/time_load.py ./handsearch pipe index --one-per-page

## What's proved
Stet's prover shows that these rules hold for every input. Run `stet prove --thorough` to check them.

### Searching
These rules are about searches that end without a failure. Those about finding matches suppose that the index has exactly the transcripts' readings, and that the phrase's words were looked up rightly.

- **A plain search finds exactly the right matches.** A phrase is found just where consecutive places offer its words within the allowance. Each match is there once, with the right total. Lower totals come first, and ties are in reading order. Words that are only offered as rivals at one place are never found as a phrase.
- **A pattern search finds what plain searches for every combination of the fitting words would.** Each starting place is there once, with its lowest total, in the same order. The index isn't opened until every pattern is accepted.
- **`--one-per-page` keeps exactly one match for each page on which one starts,** going by the pages that the index gives. It's the cheapest, and of those the earliest. The matches that are kept are unchanged, and stay in order.
- **Raising the allowance loses nothing,** in any of these searches. Each result stays, with its total, and any new one costs more than the old allowance.
- **Each result is printed as a line that begins with its total, cheapest first.** Even if the index is wrong, no total is above the allowance. The proof trusts Stet's library to pass on the work of several cores in order.
- **Just the unseen characters that are listed above are removed from a phrase,** before it's divided into words. So adding one anywhere leaves the same phrase, for an index of either format.

[src/rules.stet](src/rules.stet) states the first four. `search.find`, `pattern_search.find`, `page_firsts.keep`, `Printer.print` and `unseen.remove` have the claims, and the longer proofs are in src/proofs.

### The index file
- **A packed block of places reads back as it was written,** with its penalties and departures. Blocks and skip tables are laid out as a search expects, and a build works out a penalty's tier as a search does.
- **Apart from the file's header, a search only uses bytes whose checksum matched,** each from its right place in the file, if the file doesn't change meanwhile.
- **A build replaces a file all at once, or not at all,** and the program writes in no other way. It only starts if a check says that the file may be replaced, and only succeeds if that check passes again once the new index is written.
- **The new index is synced before it replaces the old one, and once the replacement has succeeded, the build doesn't fail.** It's only counted as safe from a power cut if a sync of a folder then succeeds too.

### An index in the first format
The rules above about finding and printing matches, and about reading an index, don't cover it. It's proved that its matches have lower totals first, and that none is above the allowance. Some steps are proved too: joining one more word keeps just the matches that are offered it and can afford it, and merging and sorting matches lose none and invent none.

## What's only tested
Everything else is tried on examples and generated inputs, but isn't proved. Run `stet test --thorough --scripts` to check it. The tests of whole commands are in src/commands, and the scripts in test/ run the built program.

### Building
- **A build writes an index that has exactly the transcripts' readings,** which the proofs about searching rely on. It gives rivals one place and neighbors consecutive ones, and stores each reading once. The stored lists of generated archives are all compared with what their transcripts offer.
- Odd and faulty transcripts give the same results, or the same mistake and line, as the plain reader in src/v1. Byte-order marks and line endings don't change the index, or else are refused.
- Joined files give the index of their whole lines, or are refused where two lines ran together, within the limit that's given above.
- A transcript with no manuscript fails the build, and the first faulty transcript is the one reported.
- A build removes unseen characters from words, and a word that it accepts is found whole. Every character is tried inside a word.
- The check before a file is replaced tells an index from other files, and the folder that's synced afterward is the right one.
- A killed build leaves the old index or the new one, and builds and searches can run at once. A build's exit code and warning say which index is there, whichever one call to a simulated disk fails.

### Searching
- The command line is read rightly, and a search of a good index never fails.
- Any white space divides a phrase, and unseen characters don't change what a search prints. Phrases are tried on both formats.
- Words are found in the vocabulary, and the rest of a line after its total is right: the manuscript, the page reference, the words and their marks. Lines that tie are printed in reading order, and no name or word breaks a line in two. The whole output is compared with a plain scan, on generated archives and on one of 4.5 million places.
- Raising the allowance only adds lines, after those already printed, and changes none, with or without `--one-per-page`.
- Bad patterns are refused, a pattern fits the right words, and a line shows the right ones. Generated patterns are compared with a model that tries every way to match. A pattern search's whole output is compared with a plain scan, and its places and totals with those of plain searches for every combination.
- Two places count as one page just if they're on the same page, whatever its length or its name. The whole output with `--one-per-page` is compared with a plain scan's, from which the repeated pages were struck out.
- The file's header is checked, and checksums notice damage. With any one byte of a small index changed, a search prints the right answer, or nothing but the failure. A forged index doesn't crash a search.
- A search of an index in the first format finds the right matches.
- A failure to write results is reported alike, from one line to 150 MB.
- Long lists of choices are quick.
