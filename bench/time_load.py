"""Times a program on the load that make_load.stet wrote into the current folder.

    time_load.py PROGRAM build INDEX    builds the index
    time_load.py PROGRAM pipe INDEX     runs the searches, and reads their results from a pipe
    time_load.py PROGRAM null INDEX     runs the searches, with their results sent to /dev/null
    time_load.py PROGRAM digest INDEX   prints a checksum of each search, to compare two programs
    time_load.py PROGRAM patterns INDEX times some searches for patterns, one by one

Any arguments after INDEX, such as --one-per-page, are given to each search.
"""
import collections
import glob
import os
import re
import string
import sys
import time
import zlib

program, mode, index, *options = sys.argv[1:]
buffer = bytearray(1 << 20)


def run(arguments):
    """Returns the seconds taken and the peak memory in MB, which is at least this script's."""
    source, sink = (None, os.open(os.devnull, os.O_WRONLY)) if mode == "null" else os.pipe()
    began, checksum = time.monotonic(), 0
    child = os.posix_spawn(
        program, [program, *arguments], {}, file_actions=[(os.POSIX_SPAWN_DUP2, sink, 1)])
    os.close(sink)
    while source is not None and (size := os.readv(source, [buffer])):
        if mode == "digest":
            checksum = zlib.crc32(memoryview(buffer)[:size], checksum)
    _, status, usage = os.wait4(child, 0)
    took = time.monotonic() - began
    if source is not None:
        os.close(source)
    assert os.waitstatus_to_exitcode(status) in (0, 1), arguments
    if mode == "digest":
        print(status, checksum, *arguments[2:])
    return took, usage.ru_maxrss // 1024


if mode == "build":
    took, peak = run(["build", *sorted(glob.glob("ms*.txt")), "-o", index])
    print(f"build: {took:.2f} s, {peak} MB of memory, {os.path.getsize(index) >> 20} MB of index")
elif mode == "patterns":
    counts = collections.Counter(line.split(":")[0] for line in open("ms000.txt") if ":" in line)
    common = [word for word, _ in counts.most_common(300)]
    names = list(dict.fromkeys(re.findall("(?m)^[a-z]{8,}", open("ms000.txt").read())))
    for phrase in [
        f"{common[0]} *qx(y|z)",
        "?? ??",
        "|".join(common) + " " + "|".join(common),
        f"{common[0]} * {common[1]}",
        "*a" * 20,
        "(a|b|)" * 20,
        f"*({'|'.join(names[:2000])})",
        "|".join(f"*{name}*" for name in names[:500]),
        "|".join(f"*{c}*{c}qz" for c in string.ascii_lowercase),
        "|".join("*" + "*".join(name) for name in names[:500]),
        "|".join(f"({title}|)*{name}" for title, name in zip(names[500:], names[:500])),
        "*",
    ]:
        took, peak = run(["search", index, "-p", phrase, "-a", "20", *options])
        print(f"{took:5.2f} s {peak:5} MB  {phrase[:60]}")
else:
    runs = [run(["search", index, *line.split(), *options]) for line in open("searches")]
    times = sorted(took for took, _ in runs)
    print(f"searches: {sum(times):.2f} s, median {times[len(times) // 2] * 1000:.2f} ms, "
          f"slowest {times[-1] * 1000:.0f} ms, {max(peak for _, peak in runs)} MB of memory",
          file=sys.stderr)
