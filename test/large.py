#!/usr/bin/env python3
"""Runs each command on a large folder, and prints its time. MESSAGES sets the size."""
import os
import string

from harness import mailtag, printing_time, tags_by_id

COUNT = int(os.environ.get("MESSAGES", 100_000))

# Moving this many overflows inotify's queue, and still fits on a command line.
BATCH = min(COUNT, 20_000)


def timed(*arguments):
    with printing_time(arguments[:3]):
        return mailtag(*arguments)


def listed(folder):
    return tags_by_id(timed("list", folder))


timed("init", "A")
timed("init", "B")
with open("A/dovecot-keywords", "w") as legend:
    legend.writelines(f"{letter} tag{letter}\n" for letter in range(26))

# Each tag is on over a tenth of the messages, so even the rarest takes many renames.
expected = {}
for number in range(COUNT):
    letters = sorted({number % 26, (number + 5) % 26, (number + 11) % 26})
    message = f"{1700000000 + number}.M{number}P1.host"
    flags = "".join(string.ascii_lowercase[letter] for letter in letters)
    os.close(os.open(f"A/cur/{message}:2,S{flags}", os.O_CREAT | os.O_WRONLY))
    expected[message] = {f"tag{letter}" for letter in letters}

batch = list(expected)[:BATCH]
timed("add", "A", "tag3", batch[0])
expected[batch[0]].add("tag3")
timed("add", "A", "fresh", *batch)
timed("remove", "A", "tag4", *batch)
for message in batch:
    expected[message] = (expected[message] | {"fresh"}) - {"tag4"}
for tags in [["tag5"], ["lead", "tag5"], [f"many{number}" for number in range(1000)]]:
    message = timed("deliver", "A", *(f"--tag={tag}" for tag in tags)).strip()
    expected[message] = set(tags)
assert listed("A") == expected

timed("move", "A", "B", *batch)
timed("tidy", "A")
assert "fresh" not in timed("legend", "A")
assert listed("B") == {message: expected.pop(message) for message in batch}
assert listed("A") == expected
