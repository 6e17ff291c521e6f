#!/usr/bin/env python3
"""Delivers tagged mail on a real disk, beside a sweeper, a reader, a lock's holder and kills.

Each message's text is its tags, so that its tags can be checked even if its delivery was killed.
"""
import contextlib
import fcntl
import glob
import os
import random
import time

from harness import kill_within, mailtag, repeat, rows_of

SECONDS = 8
reported, seen_notes = set(), set()


def deliver(round_number):
    tags = ["filtered", *(f"t{n}" for n in random.sample(range(40), 2))]
    arguments = ["deliver", "Mail/In", *(f"--tag={tag}" for tag in tags)]
    if round_number % 3:
        reported.add(mailtag(*arguments, input=" ".join(tags)).strip())
    else:
        kill_within(0.05, *arguments, "--quiet", input=" ".join(tags))


def sweep(_round):
    assert mailtag("gather", "Mail", "Mail/Swept", "--without", "filtered") == ""


def file_away(round_number):
    mailtag("gather", "Mail", "Mail/Kept", "--tag", f"t{round_number % 40}")
    mailtag("tidy", "Mail/In")
    time.sleep(0.1)


def read_mail(_round):
    for name in os.listdir("Mail/In/new"):
        with contextlib.suppress(FileNotFoundError):
            os.rename(f"Mail/In/new/{name}", f"Mail/In/cur/{name}:2,S")
    time.sleep(0.01)


def hold_the_lock(_round):
    time.sleep(1.5)
    descriptor = os.open("Mail/In", os.O_RDONLY)
    fcntl.flock(descriptor, fcntl.LOCK_EX)
    time.sleep(2.5)
    seen_notes.update(glob.glob("Mail/In/mailtag-note-*"))
    os.close(descriptor)


def main():
    for folder in ["In", "Kept", "Swept"]:
        mailtag("init", f"Mail/{folder}")

    repeat(SECONDS, [*[deliver] * 4, sweep, file_away, read_mail, hold_the_lock])

    # A killed delivery's note goes once its draft has.
    for draft in glob.glob("Mail/In/tmp/*"):
        os.remove(draft)
    mailtag("tidy", "Mail/In")
    assert glob.glob("Mail/In/mailtag-note-*") == []

    rows = rows_of(mailtag("find", "Mail"))
    for folder, message, *tags in rows:
        [path] = glob.glob(f"{folder}/*/{message}*")
        assert sorted(open(path).read().split()) == tags, (path, tags)

    print(f"{len(rows)} messages, {len(seen_notes)} notes")
    assert seen_notes and reported <= {row[1] for row in rows}


main()
