"""What the scripts share. It only runs the built program, and knows nothing of a folder's files."""
import contextlib
import os
import random
import subprocess
import time
from concurrent.futures import ThreadPoolExecutor

PROGRAM = os.environ["PROGRAM"]


def mailtag(*arguments, input="", **options):
    """Runs a command that has to succeed, and returns what it printed."""
    command = [PROGRAM, *arguments]
    return subprocess.run(command, check=True, input=input, stdout=subprocess.PIPE, text=True, **options).stdout


def rows_of(output):
    return [line.split("\t") for line in output.splitlines()]


def tags_by_id(listing):
    """Reads what `list` printed."""
    return {message: set(tags) for message, *tags in rows_of(listing)}


def kill_within(seconds, *arguments, input=""):
    """Starts a command, and kills it at a random moment. It mustn't have failed by then."""
    process = subprocess.Popen([PROGRAM, *arguments], stdin=subprocess.PIPE, stdout=subprocess.DEVNULL, text=True)
    process.stdin.write(input)
    process.stdin.close()
    time.sleep(random.uniform(0, seconds))
    process.kill()
    assert process.wait() in (0, -9)


@contextlib.contextmanager
def printing_time(arguments):
    start = time.monotonic()
    yield
    print(f"{time.monotonic() - start:6.2f} s  {' '.join(arguments)}")


def repeat(seconds, actions):
    """Runs the actions side by side, each again and again, with the number of its round.

    Returns a list for each action, of what it returned in each round.
    """
    deadline = time.monotonic() + seconds

    def run_rounds(action):
        results = []
        while time.monotonic() < deadline:
            results.append(action(len(results)))
        return results

    with ThreadPoolExecutor(len(actions)) as pool:
        return list(pool.map(run_rounds, actions))
