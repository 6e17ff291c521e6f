#!/usr/bin/env python3
"""Runs filters, movers, readers, a syncer and deliveries at once on a real disk, and kills some.

An observer reads the files by itself meanwhile, and checks that no message gains or loses a tag.
"""
import contextlib
import fcntl
import json
import os
import random
import time

from harness import kill_within, mailtag, repeat, tags_by_id

FOLDERS = ["A", "B"]
SECONDS = 10
MAX_KILL_DELAY = 0.15

# Many more tags than letters, each on one message, which a listing can easily miss.
PLAIN = [f"plain{n}" for n in range(4000)]
TAGGED = {f"tagged{n}": {f"own{n}", f"group{n % 3}"} for n in range(40)}
TRAVELERS = [f"tagged{n}" for n in range(6)]
SHARED = "shared"


def listed(folder):
    return tags_by_id(mailtag("list", folder))


@contextlib.contextmanager
def read_lock(folder):
    descriptor = os.open(folder, os.O_RDONLY)
    fcntl.flock(descriptor, fcntl.LOCK_SH)
    yield
    os.close(descriptor)


def read_or(path, missing):
    return open(path).read() if os.path.exists(path) else missing


def observe(_round):
    for folder in FOLDERS:
        with read_lock(folder):
            lines = read_or(f"{folder}/dovecot-keywords", "").splitlines()
            side = json.loads(read_or(f"{folder}/mailtag-side.json", "{}"))
            names = os.listdir(f"{folder}/cur") + os.listdir(f"{folder}/new")

        legend = {chr(ord("a") + int(line.split()[0])): line.split()[1] for line in lines}
        for name in names:
            stem, _, flags = name.partition(":2,")
            message = stem.partition(",")[0]
            tags = {legend[flag] for flag in flags if flag.islower()}
            tags.update(side.get("tags_by_message", {}).get(message, []))
            assert message == SHARED or tags == TAGGED.get(message, set()), (name, tags)

    time.sleep(0.05)


def list_everything(_round):
    messages = listed("A")
    for message in [*PLAIN, *TAGGED]:
        if message not in TRAVELERS:
            assert messages.get(message) == TAGGED.get(message, set()), message


def toggle_seen_flags(_round):
    """A mail reader, which takes no lock."""
    for folder in FOLDERS:
        for name in [name for name in os.listdir(f"{folder}/cur") if name.startswith("tagged")]:
            for _ in range(5):
                toggled = name.replace(":2,S", ":2,") if ":2,S" in name else name.replace(":2,", ":2,S")
                with contextlib.suppress(FileNotFoundError):
                    os.rename(f"{folder}/cur/{name}", f"{folder}/cur/{toggled}")
                name = toggled


def change_fields(round_number):
    """A mail syncer, which takes no lock either."""
    fields = ["", f",U={round_number}", f",S=0,U={round_number}"][round_number % 3]
    for folder in FOLDERS:
        for name in [name for name in os.listdir(f"{folder}/cur") if not name.startswith("plain")]:
            stem, _, flags = name.partition(":2,")
            renamed = f"{stem.partition(',')[0]}{fields}:2,{flags}"
            with contextlib.suppress(FileNotFoundError):
                os.rename(f"{folder}/cur/{name}", f"{folder}/cur/{renamed}")


def filter_named(name):
    def add_a_tag(round_number):
        kill_within(MAX_KILL_DELAY, "add", "A", f"{name}{round_number}", SHARED)
        mailtag("add", "A", f"{name}{round_number}", SHARED)

    return add_a_tag


def mover_of(messages):
    def move_there_and_back(_round):
        for source, target in [FOLDERS, reversed(FOLDERS)]:
            kill_within(MAX_KILL_DELAY, "move", source, target, *messages)
            mailtag("move", source, target, *messages)

    return move_there_and_back


def tidy(_round):
    kill_within(MAX_KILL_DELAY, "tidy", random.choice(FOLDERS))
    time.sleep(0.1)


def deliver(_round):
    mailtag("deliver", "A", input="Subject: more\n")
    time.sleep(0.01)


def main():
    for folder in FOLDERS:
        mailtag("init", folder)
    for message in [*PLAIN, *TAGGED, SHARED]:
        open(f"A/cur/{message}:2,", "w").close()
    for tag in sorted(set().union(*TAGGED.values())):
        mailtag("add", "A", tag, *[message for message in TAGGED if tag in TAGGED[message]])

    actors = {
        "x": filter_named("x"),
        "y": filter_named("y"),
        "first mover": mover_of(TRAVELERS[:3]),
        "second mover": mover_of(TRAVELERS[3:]),
        "tidy": tidy,
        "deliver": deliver,
        "reader": toggle_seen_flags,
        "syncer": change_fields,
        "list": list_everything,
        "observer": observe,
    }

    rounds = dict(zip(actors, map(len, repeat(SECONDS, actors.values()))))
    print(rounds)

    messages = listed("A")
    assert messages.pop(SHARED) == {f"{name}{n}" for name in "xy" for n in range(rounds[name])}
    assert {message: tags for message, tags in messages.items() if tags} == TAGGED
    assert len(messages) == len(PLAIN) + len(TAGGED) + rounds["deliver"]
    assert listed("B") == {}


main()
