# Reviews

## 2027-01-07, of commit 82e3b96
One bug, which is about speed. No search gave a wrong answer for a well-formed transcript.

### Bug: a long list of choices after a `*` takes minutes
A reader has a list of names, and puts `*` before it to allow for anything that's joined to the front. Make and build the large archive as README.md's "Speed" says, and then:

    names() { grep -oE '^[a-z]{8,}' ms000.txt | awk '!s[$0]++' | head -n $1 | paste -sd'|'; }
    time ./handsearch search index -p "*($(names 2000))" > found

**It should take a second or two.** The same names in eight searches of 250 give the same 1,282,194 lines in 1.6 s altogether. README.md says that, beyond 0.02 s for the vocabulary, the time grows with the places that offer a fitting word and with the results.

**It took 115 s,** with all four cores busy, and 101 s in another run. The lines were right. Without the `*`, each of these lists gives just as many:

| Names | `*(NAMES)` | `NAMES` |
|-|-|-|
| 500 | 0.6 s | 0.07 s |
| 700 | 4.9 s | 0.07 s |
| 1,000 | 33 s | 0.09 s |
| 2,000 | 115 s | 0.16 s |

It also misses the pattern ticket's target (commit fea83f7), of under a second for patterns that fit a few hundred words, "even if one begins with `*`". The first 500 names, written as `*NAME*|*NAME*|…`, fit about 500 words and take 4 to 6 s. The first 300, with the next 700 spelled backwards in one `*(…)`, fit about 300 words and take 35 s.

### For the owner to decide
README.md or NOTES.md allows each of these, but each could mislead a reader, and there's no warning.
1. **Joining a file that lacks its last line ending can file pages under the wrong manuscript.** Let a.txt be `manuscript A\npage 1\nthe:0\n# end` and b.txt be `manuscript B\npage 2\nking:0\n`. `cat a.txt b.txt | handsearch build - -o index` succeeds, and `the king` is then found at `A`, `1 word 1 to 2 word 1`. B is gone. The same happens if a.txt ends with a `page` line.
2. **A pipe that's cut inside a penalty changes it.** If `ring:2 king:15` arrives as `ring:2 king:1`, the build succeeds, and "king" is shown as the likeliest reading. You've accepted that a cut pipe loses the rest. Refusing a pipe that ends in mid-line would catch most cuts, but would also refuse some whole files.
3. **A transcript whose lines end with U+0085 builds as one long manuscript name.** `manuscript A<U+0085>page 1<U+0085>king:0<U+0085>` succeeds, and replaces a good index with one that finds nothing. Lines that end with CR alone are refused.
4. **A direction mark in a name is printed as U+FFFD,** as a control character is, though README.md says that names are left as they are. So `כתב<U+200F> 7` is shown as `כתב� 7`, which can't be pasted into a catalog. Two pages whose names differ only in which mark they have are shown alike.
5. **An old index hides a word that has a soft hyphen.** With `king<U+00AD>dom:0` in a first-format index, a search exits with 1, whether or not the phrase has the hyphen. You've accepted this, but nothing tells the reader to build the index again.

### What was tried, and held
- 9,400 searches of 740 generated archives, compared with a model written for this review from README.md and NOTES.md. They were plain and with patterns, with and without `--one-per-page`, on one to four cores. The archives had ties, repeated and many rivals, the largest penalties, long words and names, blank pages, empty manuscripts, several files, CR LF, and words that look like headings or patterns.
- 3,500 cased or accented characters, each typed in five ways.
- 13 million places, in four segments, indexed by both this program and an early version. 260 searches gave the same lines from both indexes, and the right ones with `--one-per-page`. The old index refuses both options by name.
- README.md's large archive. Its pattern times held, and `--one-per-page` was about as fast or faster. Also 400,000 pages of one word, a page of 9 million, 2 million rivals at one place, and 5 million different totals.
- 1,500 damaged or shortened indexes. Searches during two builds at once, killed builds and a `cp` over the index.
- Links, pipes, folders and transcripts in the index's place, the same transcript twice, results piped into a build, and bad arguments.

Not tried: the limit of 4,294,967,296 places, a full disk during a build, and a file that's saved in the moment before a build replaces it.

## 2027-01-07, a second look, of commit 75c927f
The code is as it was, so the bug and the gaps above still stand. This review looked at failing disks, the format's limits and the released program. It found two small bugs, both in how a failure is reported, and no wrong line of results.

### Bug 1: a large search that can't write its results exits with 101, and doesn't say why
Make and build the large archive as README.md's "Speed" says, and then send a common word's results to a full disk:

    ./handsearch search index ok > /dev/full

**It should exit with 2,** which README.md gives for a failure, and print `handsearch: standard output: the disk is full`. It does just that for `bj`, which has 46 MB of results, and test/run.sh expects it of a small search.

**For `ok`, which has 78 MB, it exited with 101.** Its message was `The program couldn't write its standard output and lost 64 MB of it, so it was stopped.`, which names neither the program nor the full disk. `ok -a 20` and `-p '*'` do the same. So does writing to an ordinary file that reaches a size limit (`ulimit -f 10000`).

### Bug 2: a build can fail after it has replaced the old index
This takes a disk error at the build's last step, which I injected. Let old.txt be `manuscript OLD\npage 1\nking:0\n`, and new.txt the same with `NEW`.

    ./handsearch build old.txt -o index
    strace -f -o /dev/null -e inject=fsync:error=EIO:when=2 ./handsearch build new.txt -o index
    ./handsearch search index king

**The search should show `OLD` if the build failed,** since rule 7 in NOTES.md is that a build that fails leaves the old index as it was. If that can't be had, the message and the rule should say so.

**The build exited with 2, and the search showed `NEW`.** The new index was whole. The message was `handsearch: index: the system reported an error`, just as with `when=1`, which does leave the old index. So nobody can tell from it which index they have.

### For the owner to decide
6. **A phrase that isn't UTF-8 finds nothing, with no warning.** With `café:0` in the archive, `search index $'caf\xe9'` exits with 1, with or without `-p`. That's what a Latin-1 terminal or list of names would send. The same bytes in a transcript's word are refused.
7. **`king's` doesn't find `king’s`,** even with `-p`, and a keyboard gives the first. NOTES.md says that punctuation counts, but a reader can't easily see the difference. `king?s` finds both.
8. **The "moment" in which a saved file is still replaced includes the last wait for the disk.** For the large archive it was 20 to 35 ms here, and a slower disk makes it longer. A file that I saved under the index's name just then was lost five times in five, and the build exited with 0. README.md allows this, and it's unlikely by accident.

### What was tried, and held
- Exactly 4,294,967,296 places, nearly all unread, with matches at the start, the middle and the very end. One more place or manuscript is refused.
- 18 million different words, and 4.4 GB of different words in an index of 9 GB. Also 60,000 transcripts with only 64 open files allowed, and 800,000 pages, half of them in one manuscript and half in one each.
- 7,000 searches of 280 archives, by the released program with STET_CORES from 1 to 64, compared with a new model. Their matches, blank pages and manuscripts' ends were crowded around the edges of segments and of page records.
- 1.2 million words with stacked accents, in many scripts, against Python's folding. 1,500 of them were searched for, with and without `-p`.
- A build and searches under valgrind, which has no AVX-512. The index and the results were the same.
- A full disk, a size limit, and failed reads, syncs and renames during a build, all simulated. Apart from bug 2, each left the old index. So did a transcript that was emptied while it was read. Ten builds at once left one whole index.
- Slow readers, pipes that don't block, named pipes, closed streams, and file names and words that look like options or aren't UTF-8.
- Patterns on 3 million Greek or Chinese words, a passage of 200 patterns, and 8,000 choices that end in `*`. None took a second. Many choices that each begin with `*` and have another are slower: the 26 in `*a*aqz|*b*bqz|…` took 2.8 s on the large archive, so try those along with the first review's bug.

Not tried: a real power cut, a network file system, a user who lacks permissions, and a processor that isn't x86.
