// What the command refuses, in what words, and what it only just accepts.
import server/scenarios { read_file, run_command }
import ./main { expect_refusal, with_tool }

// Options that can't be read

test "a number that's out of range is refused" with scenarios {
  with_tool(() => {
    for command in ["x", "1:-3", "-l 0", "-l nan", "-t 0", "-d inf", "-r 0", "-s 0", "-s 1e9"] {
      expect run_command(command).exit_code == 2
    }

    expect read_file("harp.wav") == "the old sound"
  })
}

test "--follow is in the help, and takes only a count from 1 to 100" with scenarios {
  with_tool(() => {
    expect run_command("--help").stdout.contains("--follow COUNT")
    for count in ["101", "0", "-1", "1.5", "all"] {
      result = run_command("--follow {count} 1")
      expect result.exit_code == 2 and result.stdout == "" and result.stderr.contains("follow")
    }

    expect read_file("harp.wav") == "the old sound"
    expect run_command("-s 0.01 --follow {each(1, 100)} 1").exit_code == 0
  })
}

test "--note is in the help, and takes only a note" with scenarios {
  with_tool(() => {
    expect run_command("--help").stdout.contains("--note NOTE")
    for name in ["H2", "a2", "A9", "A", ""] {
      result = run_command("--note {name} 1")
      expect result.exit_code == 2 and result.stdout == "" and result.stderr.contains("--note")
    }

    expect read_file("harp.wav") == "the old sound"
  })
}

// Lines, pegs and plucks

test "what can't be modeled is refused, and the old sound is kept" with scenarios {
  expect_refusal(
    "1 0.5 1.018",
    "the pegs at 1 m and 1.018 m are too close together to model: "
      + "on this line they need a gap of 0.019 m",
  )
  expect_refusal(
    "1.99",
    "the peg at 1.99 m is too close to a post to model: "
      + "on this line it needs a gap of 0.019 m",
  )
  expect_refusal("2.5", "the peg at 2.5 m is past the end of the line")
  expect_refusal(
    "-l 1000",
    "this line would sound at 0.22 Hz, and only 1 to 5000 Hz can be modeled",
  )
  for place in ["0", "2", "3"] {
    expect_refusal("-p {place}", "--pluck must be between the posts, which are at 0 and 2 m")
  }
}

test "pegs that are a micrometer too close together are refused" with scenarios {
  expect_refusal(
    "1 1.018999",
    "the pegs at 1 m and 1.018999 m are too close together to model: "
      + "on this line they need a gap of 0.019 m",
  )
}

// Waves run along these at 120 m/s, so two samples are 5 mm, and 12 mm of line sounds 5,000 Hz.
test "a line or a gap that's exactly at its limit is accepted" with scenarios {
  with_tool(() => {
    result = run_command("-t 10.08 -d 0.7 -s 0.01 {each("1 1.005", "0.005", "-l 0.012")}")
    expect result.stderr == "" and result.exit_code == 0
  })
}

test "a line that's just out of range isn't said to be in it" with scenarios {
  (command, hertz) = each(("-l 220.001", "0.9999"), ("-l 0.044 -t 484.000001", "5000.0001"))
  expect_refusal(
    command,
    "this line would sound at {hertz} Hz, and only 1 to 5000 Hz can be modeled",
  )
}

// A length is rounded to the micrometer.
test "a line of no length is refused as having none, and isn't given a pitch" with scenarios {
  length = each("0", "0.0000001", "-0")
  expect_refusal("--length={length} {each("", "-t 100 -p 1 0.5")}", "this line has no length")
}

test "one by one, a bad last peg or too long a total is refused at once" with scenarios {
  expect_refusal("--one-by-one -s 9000 1 2.5", "the peg at 2.5 m is past the end of the line")
  expect_refusal(
    "--one-by-one -s 23000 1",
    "the sound would be longer than the 12 hours that a WAV file can hold",
  )
}

// --note with --tension

const clash = "--note sets the tension, so it can't be given with --tension"

test "--note is refused with --tension, even the usual one" with scenarios {
  expect_refusal(each("--note A2 --tension 484", "-t 100 --note A2"), clash)
}

test "--note is refused with --tension, even a bad one" with scenarios {
  for tension in [
    "--tension 0", "--tension=2e6", "-t 0", "-t -5", "-t0", "-t nan", "-t tight", "-t",
  ] {
    expect_refusal("--note A2 {tension}", clash)
    expect_refusal("{tension} --note=A2", clash)
  }
}

test "without --note, a bad tension is refused for what's wrong with it" with scenarios {
  for command in ["-t 0", "-t 0 --out=--note"] {
    expect_refusal(command, "--tension: must be from 0.01 to 1,000,000 (see --help)")
  }

  // After two dashes, --note is only a bad peg.
  expect_refusal(
    "-t 0 -- --note",
    "PEG must be METERS or METERS:GRAMS, as in 0.5:3, up to 1000:1000000 (see --help)",
  )
  expect_refusal(
    "-t -- --note",
    "--tension needs a value after it, "
      + "and a value that starts with a dash has to be joined to it (see --help)",
  )
}

// Tuned lines

test "a note that's out of reach is refused, with its tension as a plain decimal" with scenarios {
  (note, options, tension) = each(
    ("A2", "-l 30 -d 50", "2178000"),
    ("A8", "-l 1000 -d 10000", "1982460000000000"),
    ("A0", "-l 0.000001 -d 0.01", "0.00000000000003025"),
    ("A2", "-l 0", "0"),
  )
  expect_refusal(
    "--note {note} {options}",
    "tuning this line to {note} takes a tension of {tension} N, "
      + "and it must be from 0.01 to 1,000,000",
  )
}

const advice = "and moving a peg can change both, so leave some room to spare"

// At 0.037 m, this peg needs 0.051 m.
test "with --note, a refused gap comes with its tension, and a warning that both can change"
    with scenarios {
  expect_refusal(
    "--note A3 {each("", "--one-by-one")} 0.01:50",
    "the peg at 0.01 m is too close to a post to model: "
      + "on this line it needs a gap of 0.037 m at the tuned tension of 1954.55 N, {advice}",
  )
}

// At the usual tension the gap is 19 mm.
test "with --note, a line and its pegs are refused by the limits at the tuned tension"
    with scenarios {
  expect_refusal(
    "--note A4 1:0 1.05:0",
    "the pegs at 1 m and 1.05 m are too close together to model: "
      + "on this line they need a gap of 0.074 m at the tuned tension of 7744 N, {advice}",
  )
  expect_refusal(
    "--note A4 2:1000000",
    "the peg at 2 m is too close to a post to model: "
      + "on this line it needs a gap of 0.074 m at the tuned tension of 7744 N, {advice}",
  )
  expect_refusal(
    "--note A8 -l 0.5",
    "this line would sound at 7040 Hz, and only 1 to 5000 Hz can be modeled",
  )
  expect_refusal("--note A2 1 2.5:1000000", "the peg at 2.5 m is past the end of the line")
}

// At the usual tension the gap is 19 mm, and these lengths sound at 0.22 and 22,000 Hz.
test "with --note, a line and its pegs aren't held to the usual tension's limits" with scenarios {
  with_tool(() => {
    for options in ["1:0.1 1.01:0.1", "-l 1000 -d 0.1", "-l 0.01 -d 100"] {
      result = run_command("--note A0 -s 0.01 {options}")
      expect result.stderr == "" and result.exit_code == 0
    }
  })
}

// Several mistakes at once

// Each command mends the mistake that the one before it was refused for.
test "a command with several mistakes is refused for them in a fixed order" with scenarios {
  with_tool(() => {
    for (command, reason) in [
      ("--note A8 -t 484 -l 0.5 -d 10000 -p 3 0.001 2.5", "can't be given with --tension"),
      ("--note A8 -l 0.5 -d 10000 -p 3 0.001 2.5", "past the end of the line"),
      ("--note A8 -l 0.5 -d 10000 -p 3 0.001", "takes a tension of"),
      ("--note A8 -l 0.5 -p 3 0.001", "would sound at"),
      ("--note A2 -l 0.5 -p 3 0.001", "--pluck must be between the posts"),
      ("--note A2 -l 0.5 0.001", "too close to a post"),
      ("--note A2 -l 0.5 0.1", "longer than the 12 hours"),
    ] {
      result = run_command("--one-by-one -s 23000 {command}")
      expect result.exit_code == 2 and result.stderr.contains(reason)
    }
  })
}
