#!/usr/bin/env python3
"""Checks that $PROGRAM reports a failure to write results alike, however many there are.

It tries each way to fail with each kind of search. Long names make the results large, whether in
many lines, in one piece of lines or in a single line.
"""
import os
import resource
import signal
import subprocess

program = os.environ["PROGRAM"]


def send_to(path, flags=os.O_WRONLY):
    os.dup2(os.open(path, flags), 1)


def limit_size(size):
    send_to("out", os.O_WRONLY | os.O_CREAT | os.O_TRUNC)
    resource.setrlimit(resource.RLIMIT_FSIZE, (size, size))


def close_reader():
    source, sink = os.pipe()
    os.dup2(sink, 1)
    os.close(source)


def failure(reason):
    return 2, f"handsearch: standard output: {reason}\n"


wrong = []
for name_size, line_count in [(2, 1), (2, 50_000), (1000, 150_000), (150_000, 1000), (10**8, 1)]:
    pages = "".join(f"page {page}\nking:0\n" for page in range(line_count))
    transcript = f"manuscript {'M' * name_size}\n{pages}".encode()
    subprocess.run([program, "build", "-", "-o", "index"], input=transcript, check=True)

    faults = [
        (lambda: limit_size(name_size * line_count // 10), failure("it's too large")),
        (lambda: send_to(os.devnull, os.O_RDONLY), failure("the system reported an error")),
        (lambda: os.close(1), failure("the system reported an error")),
        (close_reader, (-signal.SIGPIPE, "")),
    ]
    if os.path.exists("/dev/full"):
        faults.append((lambda: send_to("/dev/full"), failure("the disk is full")))

    for options in [[], ["--pattern"], ["--one-per-page"]]:
        for cause_fault, expected in faults:
            done = subprocess.run([program, "search", "index", "king", *options],
                                  preexec_fn=cause_fault, stderr=subprocess.PIPE, text=True)
            if (done.returncode, done.stderr) != expected:
                wrong.append((name_size, line_count, options, done.returncode, done.stderr))

assert not wrong, f"{len(wrong)} were wrong, the first being {wrong[0]}"
