#!/usr/bin/env python3
"""Indexes a large made-up archive with $PROGRAM, and compares searches with a plain scan.

It writes into the current folder, and prints how long each command took. An argument sets the
number of places.
"""
import functools
import itertools
import os
import random
import re
import subprocess
import sys
import time

# That's more than one segment of the index holds.
PLACES = int(sys.argv[1]) if len(sys.argv) > 1 else 4_500_000
PAGE = 250
MANUSCRIPT = 200 * PAGE

# Words follow Zipf's law, so w0 is as common as "the". Places are drawn from a pool, for speed.
rng = random.Random(1)
words = [f"w{rank}" for rank in range(200_000)]
weights = list(itertools.accumulate(1 / (rank + 1) for rank in range(len(words))))
pool = []
for _ in range(400_000):
    rivals = rng.choices(words, cum_weights=weights, k=rng.randint(1, 5))
    pool.append({word: rng.randint(1, 40) if i else rng.choice([0, 0, 0, 1, 3])
                 for i, word in enumerate(rivals)})
lines = [" ".join(f"{word}:{penalty}" for word, penalty in place.items()) + "\n" for place in pool]
drawn = rng.choices(range(len(pool)), k=PLACES)

with open("archive.txt", "w") as out:
    for start in range(0, PLACES, PAGE):
        if start % MANUSCRIPT == 0:
            out.write(f"manuscript MS {start // MANUSCRIPT}\n")
        out.write(f"page f.{start % MANUSCRIPT // PAGE}\n")
        out.write("".join(lines[i] for i in drawn[start:start + PAGE]))


def run(*arguments):
    began = time.monotonic()
    done = subprocess.run([os.environ["PROGRAM"], *arguments], stdout=subprocess.PIPE)
    took = time.monotonic() - began
    count = done.stdout.count(b"\n")
    print(f"{took:7.3f} s {count:9} lines  {' '.join(arguments)}")
    return done.returncode, done.stdout.decode()


def position(at):
    return f"f.{at % MANUSCRIPT // PAGE} word {at % PAGE + 1}"


def scan(phrase, allowance):
    found = []
    can_start = [phrase[0] in place for place in pool]
    for start in itertools.compress(range(PLACES), map(can_start.__getitem__, drawn)):
        last = start + len(phrase) - 1
        if last >= PLACES or start // MANUSCRIPT != last // MANUSCRIPT:
            continue
        pairs = [(word, pool[drawn[start + i]]) for i, word in enumerate(phrase)]
        if not all(word in place for word, place in pairs):
            continue
        total = sum(place[word] for word, place in pairs)
        if total > allowance:
            continue
        likeliest = [min(place, key=place.get) for _, place in pairs]
        shown = " ".join(w if w == best else f"[{w}|{best}]" for w, best in zip(phrase, likeliest))
        where = position(start) + ("" if start // PAGE == last // PAGE else f" to {position(last)}")
        found.append((total, start, f"{total}\tMS {start // MANUSCRIPT}\t{where}\t{shown}\n"))
    return "".join(line for _, _, line in sorted(found))


def check(arguments, expected):
    assert expected, f"{arguments} should have matches"
    assert run("search", "index", *arguments) == (0, expected), arguments

    firsts = {}
    for line in expected.splitlines(keepends=True):
        _, manuscript, reference, _ = line.split("\t")
        firsts.setdefault((manuscript, reference.split()[0]), line)
    expected = "".join(firsts.values())
    assert run("search", "index", *arguments, "--one-per-page") == (0, expected), arguments


assert run("build", "archive.txt", "-o", "index") == (0, "")
print(f"{os.path.getsize('archive.txt'):,} bytes of text, {os.path.getsize('index'):,} of index")

# These run from a rare phrase that's known to be there, to the commonest word at any penalty.
quoted = [max(pool[i], key=pool[i].get) for i in drawn[1000:1012]]
for phrase, allowance in [
    (quoted, 480),
    ("w0 w5000".split(), 20),
    ("w30 w0 w90".split(), 40),
    ("w1 w0".split(), 0),
    ("w0 w1 w0 w2".split(), 60),
    (["w0"], 40),
]:
    check([*phrase, "-a", str(allowance)], scan(phrase, allowance))


@functools.cache
def readings_used(pattern):
    """These words have no punctuation, so a pattern is just a regular expression."""
    fitting = set(filter(re.compile(pattern.replace("?", ".").replace("*", ".*")).fullmatch, words))
    return [None if fitting.isdisjoint(place) else
            min((place[word], word != min(place, key=place.get), word)
                for word in place.keys() & fitting)
            for place in pool]


def scan_patterns(phrase, allowance):
    used = [readings_used(pattern) for pattern in phrase]
    found = []
    for start in itertools.compress(range(PLACES), map(used[0].__getitem__, drawn)):
        last = start + len(phrase) - 1
        if last >= PLACES or start // MANUSCRIPT != last // MANUSCRIPT:
            continue
        readings = [own[drawn[start + i]] for i, own in enumerate(used)]
        if None in readings or (total := sum(reading[0] for reading in readings)) > allowance:
            continue
        places = [pool[i] for i in drawn[start:last + 1]]
        shown = " ".join(f"[{word}|{min(place, key=place.get)}]" if departs else word
                         for (_, departs, word), place in zip(readings, places))
        where = position(start) + ("" if start // PAGE == last // PAGE else f" to {position(last)}")
        found.append((total, start, f"{total}\tMS {start // MANUSCRIPT}\t{where}\t{shown}\n"))
    return "".join(line for _, _, line in sorted(found))


# The last runs across the end of the first segment, if there's more than one.
edge = min((1 << 22) - (1 << 22) // MANUSCRIPT - 1, PLACES - 2)  # Each heading takes a place too.
across = [max(pool[i], key=pool[i].get) for i in drawn[edge - 2:edge + 2]]
across[1:3] = ["*", "*"]
for phrase, allowance in [
    ("*777".split(), 40),
    ("w1? w(1|2|)0|*99".split(), 30),
    ("w0 * w1".split(), 50),
    (["w" + "(1|2|)" * 20 + "7", "w3"], 10),
    (across, 160),
]:
    check(["-p", *phrase, "-a", str(allowance)], scan_patterns(phrase, allowance))
