#!/usr/bin/env python3
"""Times commands on a large folder while filters deliver tagged mail to it as fast as they can."""
import os
import threading
import time
from concurrent.futures import ThreadPoolExecutor

from harness import mailtag

COUNT = int(os.environ.get("MESSAGES", 100_000))
FILTERS = int(os.environ.get("FILTERS", 20))
COMMANDS = ["add F y m1", "list F m1", "find F m1", "retag F m1 --remove y"]
stop = threading.Event()


def timed(command, timeout=None):
    start = time.monotonic()
    mailtag(*command.split(), timeout=timeout)
    return time.monotonic() - start


def deliver_until_stopped():
    times = []
    while not stop.is_set():
        times.append(timed("deliver F --tag lead --quiet"))
    return times


mailtag("init", "F")
for number in range(COUNT):
    os.close(os.open(f"F/cur/m{number}:2,S", os.O_CREAT))

# A command waits for one delivery's work, which is much like its own. So this suits a slow machine.
limit = 5 + 10 * timed("add F y m1")

with ThreadPoolExecutor(FILTERS) as pool:
    filters = [pool.submit(deliver_until_stopped) for _ in range(FILTERS)]
    try:
        time.sleep(1)
        for command in COMMANDS:
            print(f"{max(timed(command, limit) for _ in range(5)):6.2f} s  {command}")
    finally:
        stop.set()
    times = [seconds for each in filters for seconds in each.result()]

print(f"{max(times):6.2f} s  the slowest of {len(times)} deliveries")
assert len(mailtag("list", "F", "--tag", "lead").splitlines()) == len(times)
