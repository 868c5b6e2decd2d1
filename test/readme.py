#!/usr/bin/env python3
# Runs README.md's examples that need no real services, on the built program, $PROGRAM, and checks that
# they print what it shows.
import os
import pathlib
import signal
import subprocess
import sys
import textwrap

PROJECT = pathlib.Path(__file__).resolve().parent.parent
PARAGRAPHS = (PROJECT / "README.md").read_text().split("\n\n")
BLOCKS = [textwrap.dedent(each) + "\n" for each in PARAGRAPHS if each.startswith("    ")]


def block_with(words):
    return next(block for block in BLOCKS if words in block)


def check_sending():
    script = block_with("stand_ins.py").replace("stet build\n", "exec ")
    shown = block_with("Sending the notice").splitlines(keepends=True)
    streams = {"stdout": subprocess.PIPE, "stderr": subprocess.STDOUT, "text": True}
    with subprocess.Popen(["sh", "-c", script], process_group=0, **streams) as example:
        try:
            assert [example.stdout.readline() for _ in shown] == shown
        finally:
            os.killpg(example.pid, signal.SIGINT)  # As Ctrl-C does.
        assert example.stdout.read() == block_with("Stopped with")

    assert example.returncode == 1, example.returncode


def check_record():
    printed = subprocess.run(["sh", "-c", block_with("--prepare")], capture_output=True, text=True)
    assert printed.stdout.endswith(block_with("Unconfirmed:")) and not printed.stderr, printed


signal.signal(signal.SIGALRM, lambda *_: sys.exit("an example printed too little"))
signal.alarm(60)
os.symlink(PROJECT / "sample", "sample")
os.mkdir("tmp")
os.symlink(os.environ["PROGRAM"], "tmp/main")
check_sending()
check_record()
