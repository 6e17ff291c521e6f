#!/usr/bin/env python3
"""Runs commands on a real disk while folders are renamed and replaced, again and again."""
import os
import random
import subprocess
import time
from concurrent.futures import ThreadPoolExecutor

PROGRAM = os.environ["PROGRAM"]
SECONDS = 4


def mailtag(*arguments):
    """Returns what the command printed, or None if it failed. It mustn't hang."""
    result = subprocess.run([PROGRAM, *arguments], input="", capture_output=True, text=True, timeout=60)
    assert result.returncode in (0, 1), result
    return result.stdout if result.returncode == 0 else None


def repeat(*actions):
    deadline = time.monotonic() + SECONDS

    def run(action):
        results = []
        while time.monotonic() < deadline:
            results.append(action())
        return results

    with ThreadPoolExecutor(len(actions)) as pool:
        return list(pool.map(run, actions))


def rename_within_a_mailbox():
    places = [f"Mail/{number % 4}/F{number}" for number in range(20)]
    for number, place in enumerate(places):
        mailtag("init", place)
        open(f"{place}/new/m{number:02}", "w").close()

    def rename():
        # A burst can hide a folder from several searches in a row.
        for _ in range(random.choice([1, 300])):
            place = f"Mail/{random.randrange(4)}/F0"
            os.rename(places[0], place)
            places[0] = place
        time.sleep(random.uniform(0, 0.1))

    def find():
        output = mailtag("find", "Mail")
        if output is not None:
            ids = sorted(line.split("\t")[1] for line in output.splitlines())
            assert ids == [f"m{number:02}" for number in range(len(places))], ids
        return output is not None

    _, successes = repeat(rename, find)
    print(f"{sum(successes)} of {len(successes)} finds succeeded")
    assert find()


def replace_during_deliveries():
    for folder in ["Years/A", "Years/B"]:
        mailtag("init", folder)
    os.symlink("Years/A", "In")

    def replace():
        os.symlink(random.choice(["Years/A", "Years/B"]), "Next")
        os.rename("Next", "In")
        time.sleep(random.uniform(0, 0.004))

    def deliver():
        return mailtag("deliver", "In", "--tag", "x")

    _, _, ids = repeat(replace, lambda: mailtag("tidy", "In"), deliver)
    rows = [line.split("\t")[1:] for line in mailtag("find", "Years").splitlines()]
    print(f"{len(rows)} of {len(ids)} deliveries succeeded")
    assert rows and sorted(rows) == sorted([message.strip(), "x"] for message in ids if message)


rename_within_a_mailbox()
replace_during_deliveries()
