# Checks --note in the built program, on lines that are drawn from every order of magnitude. It goes
# only by what's typed and printed, and finds the note by a method that the program doesn't use.
import math
import os
import random
import subprocess
from decimal import ROUND_HALF_UP, Context
from pathlib import Path

SEMITONES_FROM_A = {"C": -9, "D": -7, "E": -5, "F": -4, "G": -2, "A": 0, "B": 2}
SIGNS = {"b": -1, "": 0, "#": 1}
HUNDREDTH_OF_A_CENT = 2 ** (0.01 / 1200)

draw = random.Random(1)


def between(low, high):
    return low * (high / low) ** draw.random()


def is_below_the_note(hertz, tension, length, density, pegs):
    """Below the lowest frequency, a standing wave from the left post has no other node."""
    wave_number = 2 * math.pi * hertz / math.sqrt(1000 * tension / density)
    height, slope, reached = 0, 1, 0
    for place, grams in sorted(pegs) + [(length, 0)]:
        lag = wave_number * (place - reached)
        cos, sin = math.cos(lag), math.sin(lag)
        height, slope, reached = height * cos + slope * sin, slope * cos - height * sin, place
        if lag >= math.pi or height <= 0:
            return False
        slope -= grams * wave_number / density * height
    return True


def tension_for(hertz, *string):
    low, high = 1e-20, 1e30
    for _ in range(100):
        middle = math.sqrt(low * high)
        low, high = (low, middle) if is_below_the_note(hertz, middle, *string) else (middle, high)
    return f"{Context(prec=6, rounding=ROUND_HALF_UP).create_decimal(high).normalize():f}"


def run(*arguments):
    return subprocess.run([os.environ["PROGRAM"], *arguments], capture_output=True, text=True)


def when_tuned(refusal, tension):
    """Any refusal that asks for a gap has to say that the gap depends on the tuning."""
    if "gap" not in refusal:
        return refusal
    return (
        f"{refusal.rstrip()} at the tuned tension of {tension} N, "
        "and moving a peg can change both, so leave some room to spare\n"
    )


tuned_count, refusals = 0, ""
for _ in range(1000):
    letter, sign = draw.choice(list(SEMITONES_FROM_A)), draw.choice(list(SIGNS))
    octave = draw.randint(0, 8)
    note = f"{letter}{sign}{octave}"
    hertz = 440 * 2 ** (octave - 4 + (SEMITONES_FROM_A[letter] + SIGNS[sign]) / 12)

    length, density = round(between(0.001, 1000), 3), between(0.01, 1e4)
    places = draw.sample(range(1, 1000), draw.choice([0, 1, 2, 3, 12]))
    pegs = [(round(length * place / 1000, 6), between(1e-6, 1e6)) for place in places]
    options = ["-s", "0.1", "-l", f"{length}", "-d", f"{density}", *(f"{x}:{g}" for x, g in pegs)]
    options += draw.choice([[], ["--one-by-one", "--follow", "2"]])
    command = f"harp --note {note} {' '.join(options)}"

    tension = tension_for(hertz, length, density, pegs)
    tuned = run("--note", note, *options)
    if not 0.01 <= float(tension) <= 1e6:
        assert tuned.returncode == 2 and f" {tension} N" in tuned.stderr, command
        continue

    sound = Path("harp.wav").read_bytes() if tuned.returncode == 0 else None
    plain = run("--tension", tension, *options)
    assert "tuned" not in plain.stderr, command
    assert tuned.returncode == plain.returncode, command
    assert tuned.stderr == when_tuned(plain.stderr, tension), f"{command}: {tuned.stderr}"
    if plain.returncode == 2:
        refusals += plain.stderr
        continue

    heading = f"Tuned to {note} with a tension of {tension} N.\n"
    assert tuned.stdout == heading + plain.stdout, command
    assert Path("harp.wav").read_bytes() == sound, command

    string = (float(tension), length, density, pegs)
    assert is_below_the_note(hertz / HUNDREDTH_OF_A_CENT, *string), f"{command} is flat"
    assert not is_below_the_note(hertz * HUNDREDTH_OF_A_CENT, *string), f"{command} is sharp"
    tuned_count += 1

assert tuned_count >= 150, f"only {tuned_count} lines were tuned"
for reason in ["too close to a post", "too close together", "would sound at"]:
    assert reason in refusals, f"no refusal said {reason}"
