# Listens to the files that the built program saves, with a reader and a pitch meter of its own, and
# times it at full size.
import array
import cmath
import math
import os
import resource
import subprocess
import wave

RATE = 48_000


def cpu_seconds():
    usage = resource.getrusage(resource.RUSAGE_CHILDREN)
    return usage.ru_utime + usage.ru_stime


def play(*arguments):
    """Returns the samples, and the processor time that it took to make them."""
    before = cpu_seconds()
    command = [os.environ["PROGRAM"], *map(str, arguments)]
    subprocess.run(command, check=True, stdout=subprocess.DEVNULL)
    spent = cpu_seconds() - before
    with wave.open("harp.wav") as file:
        assert (file.getnchannels(), file.getsampwidth(), file.getframerate()) == (1, 2, RATE)
        assert os.path.getsize("harp.wav") == 44 + 2 * file.getnframes()
        return array.array("h", file.readframes(file.getnframes())), spent


def cents_from(hertz, samples):
    """Compares the sound's phase with a tone's, and again two periods later."""
    size, lag = round(16 * RATE / hertz), round(2 * RATE / hertz)
    angle = math.tau * hertz / RATE

    def component(start):
        return sum(
            samples[start + i] * math.sin(math.pi * i / size) ** 4 * cmath.exp(-1j * angle * (start + i))
            for i in range(size)
        )

    fade = 10 ** (-3 * (size / 2 / RATE) / 4)  # by the window's middle, at 60 dB in 4 seconds
    assert abs(component(0)) > 500 * size * fade, f"there's nothing near {hertz} Hz"
    return 1200 * math.log2(1 + cmath.phase(component(lag) / component(0)) / (angle * lag))


def loudest(samples):
    return max(max(samples), -min(samples))


for meters, newtons, grams in [(2, 484, 2.5), (10, 100, 10), (0.65, 71, 0.4), (0.05, 500, 2.5)]:
    predicted = math.sqrt(newtons / (grams / 1000)) / (2 * meters)
    samples, _ = play("-l", meters, "-t", newtons, "-d", grams)
    error = cents_from(predicted, samples)
    assert abs(error) < 1, f"{predicted} Hz is out by {error} cents"

# A minute with a dozen pegs: on the usual line, on the longest, and when nearly all of it is silent.
for meters, ring in [(2, 30), (220, 30), (2, 0.1)]:
    pegs = [round(meters * (i + 0.9) / 13, 3) for i in range(12)]
    samples, spent = play("-l", meters, "-r", ring, "-s", 60, *pegs)
    assert len(samples) == 60 * RATE
    assert spent < 2, f"a minute on {meters} m took {spent} s"
    assert loudest(samples) == 29_163
    assert loudest(samples[55 * RATE:]) <= 1, "the pluck didn't die away"

# A pluck right by the post of the longest line has thousands of peaks, and all 100 rows are true.
for meters in [2, 220]:
    pegs = [round(meters * (i + 0.9) / 13, 3) for i in range(12)]
    for options in [("-s", 60), ("-s", 4.7, "--one-by-one")]:
        samples, spent = play("-l", meters, "-r", 60, "-p", 0.001, "--follow", 100, *options, *pegs)
        assert len(samples) >= 60 * RATE
        assert spent < 2, f"following a minute on {meters} m took {spent} s"

# More than one block of sound, and as many pegs as the longest line holds.
samples, _ = play("-r", 100, "-s", 200, 0.7)
assert len(samples) == 200 * RATE and loudest(samples) == 29_163
samples, _ = play("-l", 220, "-s", 0.5, *[round(0.019 * i, 3) for i in range(1, 11_578)])
assert loudest(samples) == 29_163
