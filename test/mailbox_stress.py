#!/usr/bin/env python3
"""Runs find, retag and gather on a real disk, while messages are flagged and moved to new folders."""
import contextlib
import glob
import os
import random
import time
from concurrent.futures import ThreadPoolExecutor

from harness import kill_within, mailtag, repeat, rows_of

SECONDS = 10
FOLDERS = ["Mail", "Mail/In", "Mail/In/Deep", "Mail/.Hidden"]
TRAVELERS = ["t0", "t1"]
GATHERED = [f"g{n}" for n in range(10)]
MESSAGES = sorted(TRAVELERS + GATHERED + [f"m{n}" for n in range(200)])


def ids(output):
    return sorted(row[1] for row in rows_of(output))


def find(_round):
    output = mailtag("find", "Mail")
    assert ids(output) == MESSAGES
    assert all("kept" in row and ("even" in row or "odd" in row) for row in rows_of(output))
    paths = rows_of(mailtag("find", "Mail", "--paths"))
    assert sorted(os.path.basename(path).partition(":")[0] for [path] in paths) == MESSAGES


def mover_of(message):
    places = ["Mail"]

    def move_to_a_new_folder(round_number):
        places.append(f"{random.choice(FOLDERS)}/{message}-{round_number}")
        mailtag("init", places[-1])
        mailtag("move", places[-2], places[-1], message)
        time.sleep(0.05)

    return move_to_a_new_folder


def gather(_round):
    mailtag("gather", "Mail", random.choice(FOLDERS), *random.sample(GATHERED, 4))


def rename(round_number):
    old, new = ["even", "odd"][round_number % 2], ["odd", "even"][round_number % 2]
    command = ["retag", "Mail", "--tag", old, "--remove", old, "--add", new]
    kill_within(0.3, *command)
    mailtag(*command)
    assert ids(mailtag("find", "Mail", "--tag", new, "--without", old)) == MESSAGES


def compete(_round):
    assert ids(mailtag("retag", "Mail", "--tag", "kept", "--add", "todo")) == MESSAGES
    with ThreadPoolExecutor(3) as pool:
        take = lambda box: mailtag("retag", box, "--tag", "todo", "--remove", "todo")
        assert ids("".join(pool.map(take, ["Mail/In", "Mail", "Mail"]))) == MESSAGES


def toggle_seen_flags(_round):
    """A mail reader, which takes no lock."""
    for path in glob.glob(f"{random.choice(FOLDERS)}/cur/*"):
        toggled = path.replace(":2,S", ":2,") if ":2,S" in path else path.replace(":2,", ":2,S")
        with contextlib.suppress(FileNotFoundError):
            os.rename(path, toggled)


def main():
    for folder in FOLDERS:
        mailtag("init", folder)
    for message in MESSAGES:
        open(f"{'Mail' if message in TRAVELERS else random.choice(FOLDERS)}/new/{message}", "w").close()
    mailtag("retag", "Mail", "--without", "kept", "--add", "kept", "--add", "even")

    actors = [find, gather, rename, compete, toggle_seen_flags, *map(mover_of, TRAVELERS)]
    print([len(rounds) for rounds in repeat(SECONDS, actors)])
    find(0)


main()
