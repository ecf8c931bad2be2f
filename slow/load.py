#!/usr/bin/env python3
# Times the commands in README.md's table of speeds, with each program that's named, as in
# `slow/load.py tmp/old tmp/main`.
import os
import random
import statistics
import subprocess
import sys
import tempfile
import time

ROUNDS = 5


def pegs(count, meters, seed):
    """Returns unevenly spaced pegs of 1 to 5 g, in no particular order."""
    choose, places = random.Random(seed).randint, []
    while len(places) < count:
        place = choose(20, 1000 * meters - 20)
        if all(abs(place - other) >= 20 for other in places):
            places.append(place)
    return [f"{place / 1000}:{choose(10, 50) / 10}" for place in places]


LOAD = {
    "a dozen, a minute": ["-r", "60", *pegs(12, 2, 1)],
    "a dozen, one by one": ["-r", "60", "--one-by-one", *pegs(12, 2, 1)],
    "a dozen, ten minutes": ["-r", "600", *pegs(12, 2, 1)],
    "a hundred, a minute": ["-l", "10", "-r", "60", *pegs(100, 10, 2)],
    "forty, one by one": ["--one-by-one", *pegs(40, 2, 3)],
}


def milliseconds(program, arguments):
    with tempfile.TemporaryDirectory() as folder:
        start = time.perf_counter()
        subprocess.run([program, *arguments], cwd=folder, check=True, stdout=subprocess.DEVNULL)
        return 1000 * (time.perf_counter() - start)


programs = [os.path.abspath(path) for path in sys.argv[1:] or [os.environ["PROGRAM"]]]
for name, arguments in LOAD.items():
    rounds = [[milliseconds(program, arguments) for program in programs] for _ in range(ROUNDS)]
    print(f"{name:22}", *(f"{statistics.median(times):6.0f} ms" for times in zip(*rounds)))
