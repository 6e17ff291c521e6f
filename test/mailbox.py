#!/usr/bin/env python3
"""Times each command on a mailbox of 300 folders, with few open files. MESSAGES sets the size."""
import os
import resource
import subprocess
import time

from harness import PROGRAM, printing_time

COUNT = int(os.environ.get("MESSAGES", 100_000))
FOLDERS = [f"Mail/{number % 20}/.{number}" for number in range(300)]

resource.setrlimit(resource.RLIMIT_NOFILE, (1024, 1024))


def inotify_instances(pid):
    try:
        links = [os.readlink(f"/proc/{pid}/fd/{name}") for name in os.listdir(f"/proc/{pid}/fd")]
    except OSError:  # One was closed meanwhile.
        return 0
    return sum("inotify" in link for link in links)


def monitored(*arguments):
    """Times a command that has to succeed with few inotify instances, and returns its lines."""
    with printing_time(arguments), open("output", "w+") as output:
        process = subprocess.Popen([PROGRAM, *arguments], stdout=output)
        while process.poll() is None:
            assert inotify_instances(process.pid) <= 128
            time.sleep(0.02)
        assert process.returncode == 0
        output.seek(0)
        return output.read().splitlines()


def lines(messages):
    return ["\t".join([folder, message, *sorted(tags)]) for folder, message, tags in sorted(messages)]


# No folder has a letter to spare, and each spells its tags differently.
messages = []
for at, folder in enumerate(FOLDERS):
    for name in ["cur", "new", "tmp"]:
        os.makedirs(f"{folder}/{name}")
    legend = ["lead"] + [f"tag{(at + letter) % 40}" for letter in range(25)]
    with open(f"{folder}/dovecot-keywords", "w") as file:
        file.writelines(f"{letter} {tag}\n" for letter, tag in enumerate(legend))
    for count, number in enumerate(range(at, COUNT, len(FOLDERS))):
        message, letter = f"{1700000000 + number}.M{number}P1.host", 1 + count % 25
        os.close(os.open(f"{folder}/cur/{message}:2,Sa{chr(ord('a') + letter)}", os.O_CREAT))
        messages.append((folder, message, {"lead", legend[letter]}))

assert monitored("find", "Mail") == lines(messages)
assert len(monitored("find", "Mail", "--paths")) == COUNT

messages = [(folder, message, tags ^ {"lead", "prospect"}) for folder, message, tags in messages]
rename = ["retag", "Mail", "--tag", "lead", "--remove", "lead", "--add", "prospect"]
assert monitored(*rename) == lines(messages)
assert monitored(*rename) == []

moved = [(FOLDERS[0], message, tags) for folder, message, tags in messages if folder != FOLDERS[0]]
assert monitored("gather", "Mail", FOLDERS[0], "--tag", "prospect") == lines(moved)
assert monitored("find", "Mail") == lines((FOLDERS[0], message, tags) for _, message, tags in messages)
