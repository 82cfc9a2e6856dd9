# Runs the built program for the scripts that draw many cellars. The rules are in crew.py.
import collections
import concurrent.futures
import contextlib
import random

import crew


# Every cellar gets either a plan or what blocked one, with the exit code to match.
def run(lines):
    with running(lines) as result:
        return result


# If a check in the block fails, this prints the cellar and the program's answer.
@contextlib.contextmanager
def running(lines):
    result = crew.run("\n".join(lines))
    try:
        is_blocked = result.stdout.startswith("No plan")
        crew.expect((result.returncode, result.stderr), (int(is_blocked), ""))
        yield result
    except Exception:
        print("\n".join([*lines, "", result.stdout]))
        raise


# Returns the crew, once it has followed the orders.
def follow(lines, output):
    workers = crew.Crew("\n".join(lines))
    workers.follow(output)
    return workers


# `check` draws a cellar with the random numbers that it's given, and returns the kinds of case that
# came up. A script proves little unless each of its `cases` comes up `at_least` so many times.
def check_many(check, count, cases, at_least):
    with concurrent.futures.ThreadPoolExecutor(4) as pool:
        results = pool.map(check, map(random.Random, range(count)))
        seen = collections.Counter(case for found in results for case in found)
    assert all(seen[case] >= at_least for case in cases), seen
