// What the command reports of a sound's lowest and strongest frequencies.
import server/scenarios { CommandResult, run_command }
import ./main { expect_report, with_tool }

// A central peg as heavy as the line lowers the note to 0.5477 of its pitch, where x tan x = 1, and
// leaves the even harmonics alone.
test "the report lists the strongest frequencies" with scenarios {
  expected = """
    With no pegs, this line should sound 110.00 Hz (A2).

           v
    |------------------------------o-----------------------------|
    The lowest frequency above 10.00 Hz is 60.25 Hz (B1 -42c). The strongest are:
        Hz  x bare  note       dB
    220.00   2.000  A3        0.0  ##############################
    239.89   2.181  B3 -50c  -0.8  #############################
    440.00   4.000  A4       -2.1  ############################

    Saved the sound in harp.wav.
    """
  with_tool(() => {
    expect run_command("1:5 -s 0.5 --top 3") == CommandResult { stdout: "{expected}\n" }
  })
}

// By the theory of a loaded string, the first line's lowest modes are at 1.37, 9.16 and 9.88 Hz,
// and the second's are at 17.49, 30.52 and 187.28 Hz.
test "two modes that beat aren't reported as a frequency that's beside them" with scenarios {
  with_tool(() => {
    towels = run_command("-l 10 -t 100 -d 10 -p 2.75 -s 2 3.75:20 4.5:500").stdout
    expect towels.contains("The lowest frequency above 2.50 Hz is 9.16 Hz")

    short = run_command("-r 0.2 -p 1.3 0.35:50 1.4:1 1.5:100").stdout
    expect short.contains("The lowest frequency above 50.00 Hz is 187.31 Hz")
  })
}

// This line has strong modes at 1.91 and 3.12 Hz, which two seconds can't tell apart.
test "a mode that's swamped by one too low to measure isn't said not to be there" with scenarios {
  with_tool(() => {
    shirts = run_command("-l 10 -t 100 -d 10 -p 2 -s 2 3:200 7:200").stdout
    expect shirts.contains("The lowest frequency above 3.12 Hz is 12.96 Hz")
  })
}

// In the file, 92.37 Hz is 20 dB louder than 136.89 Hz.
test "a loud tone that was missed isn't said not to be there" with scenarios {
  expected = """
    With no pegs, this line should sound 110.00 Hz (A2).

                                                           v
    |------------o--o--o-----o--------------o--o-----------------|
    The lowest frequency above 92.37 Hz is 136.89 Hz (C#3 -21c). The strongest are:
        Hz  x bare  note       dB
    136.89   1.244  C#3 -21c  0.0  ##############################
    """
  expect_report("-s 0.1 -p 1.8 0.4:10 0.5:1 0.6:10 0.8:10 1.3:1 1.4:10", expected)
}

test "a tone that blurs into the lowest that was found isn't said not to be there" with scenarios {
  expected = """
    With no pegs, this line should sound 5.00 Hz (below hearing).

           v
    |----------------------------o-------------------------------|
    The lowest frequency above 9.79 Hz is 10.72 Hz (below hearing). The strongest are:
       Hz  x bare  note             dB
    10.72   2.144  below hearing   0.0  ##############################
    20.97   4.193  E0 +30c        -1.3  #############################
    The note and its overtones, with their shifts in cents:
    #     Hz  note           from bare       dB
    1   2.08  below hearing    -1517.5  too low
    2   9.79  below hearing      -36.8  blurred
    3  10.72  below hearing     -581.3  blurred
    """
  expect_report("-l 10 -t 100 -d 10 --top 2 --follow 3 4.8:200", expected)
}

test "a tone that's too faint to list isn't said not to be there" with scenarios {
  expected = """
    With no pegs, this line should sound 5.00 Hz (below hearing).

           v
    |-----------------------o------------------------------------|
    The lowest frequency above 8.25 Hz is 12.87 Hz (below hearing). The strongest are:
       Hz  x bare  note            dB
    12.87   2.574  below hearing  0.0  ##############################
    The note and its overtones, with their shifts in cents:
    #     Hz  note           from bare       dB
    1   1.01  below hearing    -2760.6  too low
    2   8.25  below hearing     -333.8    faint
    3  12.87  below hearing     -265.0      0.0
    """
  expect_report("-l 10 -t 100 -d 10 --top 1 --follow 3 3.9:1000", expected)
}

// The file has a clear tone at 4.84 Hz.
test "if no frequency is found, the report doesn't say that there's none" with scenarios {
  expected = """
    With no pegs, this line should sound 5.00 Hz (below hearing).

                                                              v
    |------o--o-----o--------------o-----------------o-----o-----|
    No frequency could be picked out, and anything under 2.50 Hz is too low to measure.
    The note and its overtones, with their shifts in cents:
    #     Hz  note           from bare       dB
    1   1.52  below hearing    -2056.8  too low
    2   2.49  below hearing    -2406.7  too low
    3   3.37  below hearing    -2583.3  blurred
    4   4.84  below hearing    -2457.3  blurred
    5   5.79  below hearing    -2532.2  blurred
    6   7.99  below hearing    -2290.9  blurred
    7  17.15  C#0 -18c         -1235.3    faint
    """
  expect_report(
    "-l 10 -t 100 -d 10 -p 9.5 --follow 7 1:200 1.5:200 2.5:200 5:200 8:200 9:200",
    expected,
  )
}

test "weightless pegs at the smallest gaps are drawn, and leave the harmonics alone"
    with scenarios {
  expected = """
    With no pegs, this line should sound 110.00 Hz (A2).

           v
    |oo---------------------------------------------------------o|
    The lowest frequency above 2.50 Hz is 110.00 Hz (A2). The strongest are:
        Hz  x bare  note    dB
    110.00   1.000  A2     0.0  ##############################
    220.00   2.000  A3    -0.6  #############################
    """
  expect_report("--top 2 1.981:0 0.038:0 0.019:0", expected)
}

test "one by one, each pluck's report names the new peg and draws those so far" with scenarios {
  expected = """
    With no pegs, this line should sound 110.00 Hz (A2).

                          v
    |------------------------------------------------------------|
    The lowest frequency above 2.50 Hz is 110.00 Hz (A2). The strongest are:
        Hz  x bare  note   dB
    110.00   1.000  A2    0.0  ##############################

    Clip on 5 g at 1.2 m:
                          v
    |------------------------------------o-----------------------|
    The lowest frequency above 2.50 Hz is 61.41 Hz (B1 -9c). The strongest are:
        Hz  x bare  note      dB
    192.62   1.751  G3 -30c  0.0  ##############################

    Clip on 3 g at 0.5 m:
                          v
    |---------------o--------------------o-----------------------|
    The lowest frequency above 2.50 Hz is 57.64 Hz (A#1 -19c). The strongest are:
       Hz  x bare  note       dB
    57.64   0.524  A#1 -19c  0.0  ##############################
    """
  expect_report("--one-by-one -p 0.7 --top 1 1.2:5 0.5", expected)
}
