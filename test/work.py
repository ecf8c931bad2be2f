# Counts the instructions that the built program runs for each sample, and checks that they depend
# only on the number of pegs. Unlike a time, the count hardly changes on a busy machine.
import os
import shutil
import subprocess
import sys
import tempfile
from concurrent.futures import ThreadPoolExecutor

RATE = 48_000

# Lengths and tensions. After the usual line come a short one, the longest and the slackest, whose
# delay lines have from 0.4 to 110 times as many cells.
LINES = [(2, 484), (0.8, 484), (220, 484), (2, 0.0401)]


def instructions(arguments):
    """Returns those that move memory, and then the rest. It leaves out the runtime's locks and
    allocator, which vary with how the threads take turns."""
    with tempfile.NamedTemporaryFile("r") as counts:
        counter = ["valgrind", "--tool=cachegrind", "--cache-sim=no", f"--cachegrind-out-file={counts.name}"]
        command = [*counter, os.environ["PROGRAM"], "-o", "/dev/null", *map(str, arguments)]
        subprocess.run(command, check=True, capture_output=True, env={**os.environ, "STET_CORES": "1"})
        moving = other = 0
        for row in counts:
            if row.startswith("fn="):
                function = row[3:]
            elif row[0].isdigit() and function.startswith("runtime.move_bytes"):
                moving += int(row.split()[1])
            elif row[0].isdigit() and not function.startswith("rt."):
                other += int(row.split()[1])
        return moving, other


def per_sample(meters, newtons, peg_count):
    """Compares two lengths of one pluck. By 0.7 seconds, the report has heard enough and the loudest
    sample is past, and at 1.7 the sound is still being simulated."""
    pegs = [round(meters * (i + 1) / (peg_count + 1), 4) for i in range(peg_count)]
    pluck = ["-l", meters, "-t", newtons, "-r", 1, *pegs]
    short, long = (instructions([*pluck, "-s", seconds]) for seconds in [0.7, 1.7])
    return [(more - fewer) / RATE for fewer, more in zip(short, long)]


if not shutil.which("valgrind"):
    with open(os.environ["SKIP_FILE"], "w") as file:
        file.write("valgrind isn't installed, so the work per sample wasn't counted")
    sys.exit()

# Each of these has a loop of its own.
for peg_count in [0, 12, 20, 36]:
    with ThreadPoolExecutor() as pool:
        (usual_moving, usual), *others = pool.map(lambda line: per_sample(*line, peg_count), LINES)

    # Eight pegs take about 135 instructions with AVX2, which is the most that valgrind offers.
    assert 20 < usual / (peg_count // 8 + 1) < 400, f"{peg_count} pegs take {usual} a sample"
    for line, (moving, work) in zip(LINES[1:], others):
        assert abs(work / usual - 1) < 0.01, f"{peg_count} pegs take {work} on {line}, not {usual}"

        # Now and then a run makes one more large move than another, which counts as 3 a sample on
        # the longest line. Moving its delay lines in every sample would count as thousands.
        assert moving < usual_moving + 10, f"{peg_count} pegs take {moving} to move memory on {line}"
