#!/usr/bin/env python3
"""Runs commands on a real disk while folders are renamed and replaced, again and again."""
import os
import random
import subprocess
import time

from harness import mailtag, repeat, rows_of

SECONDS = 4


def attempt(*arguments):
    """Returns what the command printed, or None if it failed. It mustn't hang."""
    try:
        return mailtag(*arguments, stderr=subprocess.PIPE, timeout=60)
    except subprocess.CalledProcessError as failure:
        assert failure.returncode == 1, failure.stderr
        return None


def rename_within_a_mailbox():
    places = [f"Mail/{number % 4}/F{number}" for number in range(20)]
    for number, place in enumerate(places):
        mailtag("init", place)
        open(f"{place}/new/m{number:02}", "w").close()

    def rename(_round):
        # A burst can hide a folder from several searches in a row.
        for _ in range(random.choice([1, 300])):
            place = f"Mail/{random.randrange(4)}/F0"
            os.rename(places[0], place)
            places[0] = place
        time.sleep(random.uniform(0, 0.1))

    def find(_round):
        output = attempt("find", "Mail")
        if output is not None:
            ids = sorted(row[1] for row in rows_of(output))
            assert ids == [f"m{number:02}" for number in range(len(places))], ids
        return output is not None

    _, successes = repeat(SECONDS, [rename, find])
    print(f"{sum(successes)} of {len(successes)} finds succeeded")
    assert find(0)


def replace_during_deliveries():
    for folder in ["Years/A", "Years/B"]:
        mailtag("init", folder)
    os.symlink("Years/A", "In")

    def replace(_round):
        os.symlink(random.choice(["Years/A", "Years/B"]), "Next")
        os.rename("Next", "In")
        time.sleep(random.uniform(0, 0.004))

    def tidy(_round):
        attempt("tidy", "In")

    def deliver(_round):
        return attempt("deliver", "In", "--tag", "x")

    _, _, ids = repeat(SECONDS, [replace, tidy, deliver])
    rows = [row[1:] for row in rows_of(mailtag("find", "Years", timeout=60))]
    print(f"{len(rows)} of {len(ids)} deliveries succeeded")
    assert rows and sorted(rows) == sorted([message.strip(), "x"] for message in ids if message)


rename_within_a_mailbox()
replace_during_deliveries()
