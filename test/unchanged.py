# Checks that the built program still saves and prints just what it did. Each digest covers the
# report and every byte of the sound, which is the same as before the program was made faster.
# With --follow, it has to be the same apart from what that adds.
import hashlib
import os
import re
import subprocess


def pegs(count, gap):
    return " ".join(f"{gap * (i + 1 + i * i % 7 / 14):.3f}:{1 + i * 3 % 5}" for i in range(count))


CASES = [
    ("d3ca0e62ef97d6d9", ""),
    ("bc8907058ea30adf", "-s 0.01 1"),
    ("882228040613edab", "-l 0.044 -r 0.1 -s 2"),
    ("c78f5de87f20920c", "-l 220 -r 30 0.019:1000000 100:0 219.981"),
    ("e0ca09f9e81751e0", "-p 0.000001 -r 1 -s 10 0.6:500"),
    ("55312621c219decf", "-p 1.9 -r 1000 -s 30 0.7:2000 1.3:2000"),
    ("8216ff257098546d", "-p 1.9 -r 1000 -s 30 --one-by-one 0.7:2000 1.3:2000 1:900"),
    ("dc05cc9058d5d0e3", f"-r 60 {pegs(12, 0.15)}"),
    ("16c300d983a74fac", f"-s 60 {pegs(12, 0.15)}"),
    ("8cb4b25cfc3b6d7c", f"-r 600 {pegs(12, 0.15)}"),
    ("56abf9e12b383bdf", f"-r 60 --one-by-one {pegs(12, 0.15)}"),
    ("c276cf4b80596bb4", f"-r 300 --one-by-one {pegs(4, 0.4)}"),
    ("299ddf23a4e27f34", f"-l 10 -r 60 {pegs(100, 0.098)}"),
    ("c801419cca2a8468", f"--one-by-one {pegs(40, 0.045)}"),
]

# What --follow adds runs to the end of a pluck's report.
FOLLOWED = re.compile(rb"^(The note and its overtones|From number).*\n(.+\n)*", re.MULTILINE)


def run(arguments, cores):
    command = [os.environ["PROGRAM"], *arguments.split()]
    return subprocess.check_output(command, env={**os.environ, "STET_CORES": cores})


def digest(report):
    with open("harp.wav", "rb") as file:
        return hashlib.sha256(report + file.read()).hexdigest()


for expected, arguments in CASES:
    followed = set()
    for cores in ["1", "4"]:
        changed = f"harp {arguments} has changed, with {cores} cores"
        assert digest(run(arguments, cores)).startswith(expected), changed

        report = run(f"{arguments} --follow 100", cores)
        rest, table_count = FOLLOWED.subn(b"", report)
        assert digest(rest).startswith(expected), f"{changed} and --follow"
        assert table_count == report.count(b"Clip on") + 1
        followed.add(report)

    assert len(followed) == 1, f"harp {arguments} --follow 100 depends on the number of cores"
