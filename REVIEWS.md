# Reviews

## 2027-01-07, of commit 82e3b96
One bug, which is about speed. No search gave a wrong answer for a well-formed transcript.

### Bug: a long list of choices after a `*` takes minutes
A reader has a list of names, and puts `*` before it to allow for anything that's joined to the front. Make and build the large archive as README.md's "Speed" says, and then:

    names() { grep -oE '^[a-z]{8,}' ms000.txt | awk '!s[$0]++' | head -n $1 | paste -sd'|'; }
    time ./handsearch search index -p "*($(names 2000))" > found

**It should take a second or two.** The same names in eight searches of 250 give the same 1,282,194 lines in 1.6 s altogether. README.md says that, beyond 0.02 s for the vocabulary, the time grows with the places that offer a fitting word and with the results.

**It took 115 s,** with all four cores busy, and 101 s in another run. The lines were right. Without the `*`, each of these lists gives just as many:

| Names | `*(NAMES)` | `NAMES` |
|-|-|-|
| 500 | 0.6 s | 0.07 s |
| 700 | 4.9 s | 0.07 s |
| 1,000 | 33 s | 0.09 s |
| 2,000 | 115 s | 0.16 s |

It also misses the pattern ticket's target (commit fea83f7), of under a second for patterns that fit a few hundred words, "even if one begins with `*`". The first 500 names, written as `*NAME*|*NAME*|…`, fit about 500 words and take 4 to 6 s. The first 300, with the next 700 spelled backwards in one `*(…)`, fit about 300 words and take 35 s.

### For the owner to decide
README.md or NOTES.md allows each of these, but each could mislead a reader, and there's no warning.
1. **Joining a file that lacks its last line ending can file pages under the wrong manuscript.** Let a.txt be `manuscript A\npage 1\nthe:0\n# end` and b.txt be `manuscript B\npage 2\nking:0\n`. `cat a.txt b.txt | handsearch build - -o index` succeeds, and `the king` is then found at `A`, `1 word 1 to 2 word 1`. B is gone. The same happens if a.txt ends with a `page` line.
2. **A pipe that's cut inside a penalty changes it.** If `ring:2 king:15` arrives as `ring:2 king:1`, the build succeeds, and "king" is shown as the likeliest reading. You've accepted that a cut pipe loses the rest. Refusing a pipe that ends in mid-line would catch most cuts, but would also refuse some whole files.
3. **A transcript whose lines end with U+0085 builds as one long manuscript name.** `manuscript A<U+0085>page 1<U+0085>king:0<U+0085>` succeeds, and replaces a good index with one that finds nothing. Lines that end with CR alone are refused.
4. **A direction mark in a name is printed as U+FFFD,** as a control character is, though README.md says that names are left as they are. So `כתב<U+200F> 7` is shown as `כתב� 7`, which can't be pasted into a catalog. Two pages whose names differ only in which mark they have are shown alike.
5. **An old index hides a word that has a soft hyphen.** With `king<U+00AD>dom:0` in a first-format index, a search exits with 1, whether or not the phrase has the hyphen. You've accepted this, but nothing tells the reader to build the index again.

### What was tried, and held
- 9,400 searches of 740 generated archives, compared with a model written for this review from README.md and NOTES.md. They were plain and with patterns, with and without `--one-per-page`, on one to four cores. The archives had ties, repeated and many rivals, the largest penalties, long words and names, blank pages, empty manuscripts, several files, CR LF, and words that look like headings or patterns.
- 3,500 cased or accented characters, each typed in five ways.
- 13 million places, in four segments, indexed by both this program and an early version. 260 searches gave the same lines from both indexes, and the right ones with `--one-per-page`. The old index refuses both options by name.
- README.md's large archive. Its pattern times held, and `--one-per-page` was about as fast or faster. Also 400,000 pages of one word, a page of 9 million, 2 million rivals at one place, and 5 million different totals.
- 1,500 damaged or shortened indexes. Searches during two builds at once, killed builds and a `cp` over the index.
- Links, pipes, folders and transcripts in the index's place, the same transcript twice, results piped into a build, and bad arguments.

Not tried: the limit of 4,294,967,296 places, a full disk during a build, and a file that's saved in the moment before a build replaces it.
