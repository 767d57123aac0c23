# handsearch

Searches machine-read manuscripts. The machine offers several rival words for each place on a page, each with a penalty. handsearch indexes them all, and finds a phrase wherever consecutive places offer its words within a total allowance.

    $ stet release -o out/handsearch
    $ out/handsearch build example/letters.txt -o out/letters.idx
    $ out/handsearch search out/letters.idx the king of --allowance 3
    1	Letters 12	f.3r word 6 to f.3v word 2	the king [of|if]
    3	Letters 12	f.3r word 1	the [king|ring] of

The columns are the total penalty, the manuscript, the page reference and the phrase, with tabs between them. `[king|ring]` marks a departure: the match reads "king" where the likeliest reading is "ring". Lower penalties come first, and ties are in reading order. The allowance (`-a`) is 0 unless you give one. Case is ignored.

`build` takes any number of transcripts, or `-` for standard input. The exit code is 0 for success, 1 if a search found nothing, and 2 for a failure.

## Transcripts
A transcript is UTF-8 text, like [example/letters.txt](example/letters.txt). Blank lines are ignored, and each other line is one of these:

| Line | Meaning |
|-|-|
| `manuscript NAME` | Begins a manuscript. Each file starts with one |
| `page NAME` | Begins a page of it |
| `ring:0 king:3` | One place, with each rival reading and its penalty |
| `?` | A place where nothing could be read. No phrase runs through it |
| `# TEXT` | A comment |

## The index
A sorted vocabulary comes first. Each word's places are split into tiers by penalty (0, 1, 2 to 3, 4 to 7 and so on), and each tier is bit-packed in blocks of 128 behind a skip table. A search starts from its rarest word, opens only the tiers that it can afford, and reads only the blocks that could hold a match. Every 4 KB has a checksum, which is checked as it's read. The tops of src/index.stet, src/postings.stet, src/tables.stet and src/checked_file.stet give the format.

On a made-up archive of 200,000 pages (50 million places, 1.1 GB of text), a build took 23 s and 2.5 GB of memory, and wrote 441 MB. A phrase with an uncommon word took 5 to 40 ms, and one of only the commonest words up to 0.6 s. Long lists of results print at about a million lines a second.

## What's proved
- The matches that a search returns have lower totals first, and none has a total above the allowance.
- When a word is added to the partial matches, given its penalties from the index, exactly those that are offered it and can afford it are kept, and each is charged that penalty.
- Merging the tiers' matches and ranking the results lose none and invent none.

## What's only tested
- That a phrase is found exactly where it's offered, that rival readings are never neighbors, and that the totals, references and marks are right. Reading transcripts, packing and skipping lists, choosing tiers and printing aren't proved. The whole output is compared with a plain scan, on generated archives and on one of three million places.
- That raising the allowance only adds results, after those already found.
- That damage to an index is reported. The checksums are checked on every read from the file. An index that's forged with matching checksums can give wrong answers, and is only tested not to crash a search.
- That a failed or killed build leaves the old index or the new one, and that builds and searches can run at once.
