#!/usr/bin/env python3
"""Checks the lines and the speed of $PROGRAM for patterns that have many choices after a star.

Their time goes into reading the vocabulary, so the archive is just a million spellings, one at each
place. It counts processor time, which other work on the machine hardly changes.
"""
import os
import random
import string
import subprocess

rng = random.Random(1)
letters = string.ascii_lowercase


def draw_word(shortest, longest):
    return "".join(rng.choices(letters, k=rng.randint(shortest, longest)))


# Each word is misread in twenty ways.
words = []
for word in (draw_word(5, 14) for _ in range(50_000)):
    for at in rng.choices(range(len(word)), k=20):
        words.append(word[:at] + rng.choice(letters) + word[at + 1:])
names = [draw_word(9, 9) for _ in range(2000)]
words += [draw_word(0, 2) + name + draw_word(0, 1) for name in names * 3]

transcript = "manuscript M\npage 1\n" + "".join(f"{word}:0\n" for word in words)
subprocess.run([os.environ["PROGRAM"], "build", "-", "-o", "index"], input=transcript.encode(),
               check=True)


def check(pattern, fits):
    began = os.times().children_user
    found = subprocess.run([os.environ["PROGRAM"], "search", "index", "-p", pattern],
                           stdout=subprocess.PIPE, text=True, check=True).stdout
    took = os.times().children_user - began
    print(f"{took:6.2f} s  {pattern[:60]}")
    assert found == "".join(
        f"0\tM\t1 word {at + 1}\t{word}\n" for at, word in enumerate(words) if fits(word))
    return took


listed, first_500 = set(names), set(names[:500])
times = [
    check(f"*({'|'.join(names)})", lambda word: word[-9:] in listed),
    check("|".join(f"*{name}*" for name in names[:500]),
          lambda word: any(word[at:at + 9] in first_500 for at in range(len(word) - 8))),
    check("|".join(f"*{c}*{c}qz" for c in letters),
          lambda word: word.endswith("qz") and word[-3] in word[:-3]),
]
assert max(times) < 2, times
