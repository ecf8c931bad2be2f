// What the command plays and reports with --note. Its refusals are in main_refusals.tests.
import server/scenarios { CommandResult, run_command }
import ./main { expect_report, saved, with_tool }

test "--note says what tension it chose, at the top of the report" with scenarios {
  expected = """
    Tuned to A2 with a tension of 484 N.
    With no pegs, this line should sound 110.00 Hz (A2).

           v
    |------------------------------------------------------------|
    The lowest frequency above 2.50 Hz is 110.00 Hz (A2). The strongest are:
        Hz  x bare  note    dB
    110.00   1.000  A2     0.0  ##############################
    220.00   2.000  A3    -0.6  #############################
    """
  expect_report("--note A2 --top 2", expected)
}

test "a tuned line is pulled harder to make up for a peg" with scenarios {
  expected = """
    Tuned to A2 with a tension of 1145.35 N.
    With no pegs, this line should sound 169.22 Hz (E3 +46c).

           v
    |------------------------------o-----------------------------|
    The lowest frequency above 2.50 Hz is 110.00 Hz (A2). The strongest are:
        Hz  x bare  note       dB
    110.00   0.650  A2       -2.0  ############################
    338.43   2.000  E4 +46c   0.0  ##############################
    385.39   2.278  G4 -29c  -1.2  #############################
    The note and its overtones, with their shifts in cents:
    #      Hz  note     from bare    dB
    1  110.00  A2          -745.6  -2.0
    2  338.43  E4 +46c        0.0   0.0
    3  385.40  G4 -29c     -477.0  -1.2
    """
  expect_report("--note A2 --top 3 --follow 3 1:3", expected)
}

test "the tuning allows for the line's length and weight, and for every peg" with scenarios {
  expected = """
    Tuned to E2 with a tension of 31423.1 N.
    With no pegs, this line should sound 88.63 Hz (F2 +26c).

           v
    |------------------o-----o-----o-----------------------------|
    The lowest frequency above 2.50 Hz is 82.41 Hz (E2). The strongest are:
        Hz  x bare  note       dB
     82.41   0.930  E2        0.0  ##############################
    255.01   2.877  C4 -44c  -2.0  #############################
    342.68   3.866  F4 -33c  -1.9  #############################
    """
  expect_report("--note E2 -l 10 -d 10 --top 3 3 4 5", expected)
}

test "one by one, the last pluck lands on the note, which is spelled as it was given"
    with scenarios {
  expected = """
    Tuned to Bb1 with a tension of 345.866 N.
    With no pegs, this line should sound 92.99 Hz (F#2 +9c).

           v
    |------------------------------------------------------------|
    The lowest frequency above 2.50 Hz is 92.99 Hz (F#2 +9c). The strongest are:
       Hz  x bare  note      dB
    92.99   1.000  F#2 +9c  0.0  ##############################
    The note and its overtones, with their shifts in cents:
    #      Hz  note     from bare    dB
    1   92.99  F#2 +9c        0.0   0.0
    2  185.97  F#3 +9c        0.0  -0.6

    Clip on 3 g at 1 m:
           v
    |------------------------------o-----------------------------|
    The lowest frequency above 2.50 Hz is 60.45 Hz (B1 -37c). The strongest are:
        Hz  x bare  note      dB
    185.97   2.000  F#3 +9c  0.0  ##############################
    The note and its overtones, with their shifts in cents:
    #      Hz  note     from bare  this peg    dB
    1   60.45  B1 -36c     -745.6    -745.6  -2.4
    2  185.97  F#3 +9c        0.0       0.0   0.0

    Clip on 1.5 g at 0.4 m:
           v
    |------------o-----------------o-----------------------------|
    The lowest frequency above 2.50 Hz is 58.27 Hz (A#1). The strongest are:
        Hz  x bare  note     dB
    493.09   5.303  B4 -3c  0.0  ##############################
    The note and its overtones, with their shifts in cents:
    #      Hz  note     from bare  this peg    dB
    1   58.27  A#1         -809.1     -63.5  -8.1
    2  132.89  C3 +27c     -581.9    -581.9  -4.6
    """
  expect_report("--note Bb1 --one-by-one --top 1 --follow 2 1 0.4:1.5", expected)
}

test "a sound that's too short to measure is still tuned" with scenarios {
  expected = """
    Tuned to F#1 with a tension of 0.686249 N.
    With no pegs, this line should sound 82.84 Hz (E2 +9c).

           v
    |------------------------o-----------------------------------|
    The sound is too short to measure so low a line. That takes at least --seconds 0.1 and --ring 0.2.
    """
  expect_report("--note F#1 -l 0.5 -d 0.1 -s 0.02 0.2:0.05", expected)
}

fn expect_same_as_tension(note: Str, options: Str) {
  with_tool(() => {
    tuned = run_command("--note {note} {options}")
    expect tuned.stderr == "" and tuned.exit_code == 0
    sound = saved("harp.wav")

    (heading, some(rest)) = tuned.stdout.cut('\n') else panic("there's a report")
    tension = heading.trim_prefix("Tuned to {note} with a tension of ").trim_suffix(" N.")
    expect run_command("--tension {tension} {options}") == CommandResult { stdout: rest }
    expect saved("harp.wav") == sound
  })
}

test "the tension that --note prints gives --tension the same sound and report" with scenarios {
  (note, options) = each(
    ("C#3", ""),
    ("Bb1", "--one-by-one --follow 3 1 0.4:1.5"),
    ("Cb0", "-l 10 -d 10 -p 2 7:180 3:200"),
    ("C8", "-l 0.05 0.022:0.01"),
    ("A0", "-l 0.5 -d 0.01322314"),  // the lowest tension
    ("A2", "-d 5165.31"),            // and the highest
  )
  expect_same_as_tension(note, "-s 0.2 {options}")
}

test "--note Cb4 is tuned to B3, and keeps its spelling" with scenarios {
  expected = """
    Tuned to Cb4 with a tension of 2439.21 N.
    With no pegs, this line should sound 246.94 Hz (B3).

           v
    |------------------------------------------------------------|
    The lowest frequency above 2.50 Hz is 246.94 Hz (B3). The strongest are:
        Hz  x bare  note   dB
    246.94   1.000  B3    0.0  ##############################
    """
  expect_report("--note Cb4 --top 1", expected)
}
