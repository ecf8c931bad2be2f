// What --follow adds to the command's report. Its refusals are in main_refusals.tests.
import server/scenarios { run_command }
import ./main { expect_report, saved, with_tool }

// The table and its shifts

test "--follow says what became of each harmonic" with scenarios {
  expected = """
    With no pegs, this line should sound 110.00 Hz (A2).

           v
    |------------------------------o-----------------------------|
    The lowest frequency above 2.50 Hz is 71.51 Hz (D2 -46c). The strongest are:
        Hz  x bare  note       dB
     71.51   0.650  D2 -46c  -2.4  ############################
    220.00   2.000  A3        0.0  ##############################
    250.53   2.278  B3 +25c  -1.1  #############################
    440.00   4.000  A4       -2.7  ############################
    The note and its overtones, with their shifts in cents:
    #      Hz  note     from bare    dB
    1   71.51  D2 -46c     -745.6  -2.4
    2  220.00  A3             0.0   0.0
    3  250.53  B3 +25c     -477.0  -1.1
    4  440.00  A4             0.0  -2.7
    """
  expect_report("1:3 --top 4 --follow 4", expected)
}

test "one by one, --follow gives each peg's own shift too" with scenarios {
  expected = """
    With no pegs, this line should sound 110.00 Hz (A2).

           v
    |------------------------------------------------------------|
    The lowest frequency above 2.50 Hz is 110.00 Hz (A2). The strongest are:
        Hz  x bare  note   dB
    110.00   1.000  A2    0.0  ##############################
    The note and its overtones, with their shifts in cents:
    #      Hz  note    from bare    dB
    1  110.00  A2            0.0   0.0
    2  220.00  A3            0.0  -0.6
    3  330.00  E4 +2c        0.0  -1.7
    4  440.00  A4            0.0  -3.3

    Clip on 3 g at 1 m:
           v
    |------------------------------o-----------------------------|
    The lowest frequency above 2.50 Hz is 71.51 Hz (D2 -46c). The strongest are:
        Hz  x bare  note   dB
    220.00   2.000  A3    0.0  ##############################
    The note and its overtones, with their shifts in cents:
    #      Hz  note     from bare  this peg    dB
    1   71.51  D2 -46c     -745.6    -745.6  -2.4
    2  220.00  A3             0.0       0.0   0.0
    3  250.53  B3 +25c     -477.0    -477.0  -1.1
    4  440.00  A4             0.0       0.0  -2.7

    Clip on 1.5 g at 0.4 m:
           v
    |------------o-----------------o-----------------------------|
    The lowest frequency above 2.50 Hz is 68.93 Hz (C#2 -9c). The strongest are:
        Hz  x bare  note      dB
    583.30   5.303  D5 -12c  0.0  ##############################
    The note and its overtones, with their shifts in cents:
    #      Hz  note      from bare  this peg     dB
    1   68.93  C#2 -9c      -809.1     -63.5   -7.6
    2  157.20  D#3 +18c     -581.9    -581.9   -4.1
    3  237.08  A#3 +29c     -572.5     -95.5  -39.6
    4  405.87  G#4 -40c     -139.8    -139.8  -21.8
    """
  expect_report("--one-by-one --top 1 --follow 4 1 0.4:1.5", expected)
}

// Leaves out what --follow adds, which runs to the end of its pluck's report.
fn without_follow(output: Str) -> Text {
  output.split_text("\n\n")
    .map(part => "{part.cut_text("\nThe note and").0.cut_text("\nFrom number").0}")
    .join("\n\n")
}

test "--follow changes neither the sound nor the rest of the report" with scenarios {
  with_tool(() => {
    command = each("-s 0.2 1", "-s 0.1 --one-by-one 1.2:40 0.5", "-s 0.01", "-l 0.05 -s 0.1 0.022")
    plain = run_command("{command} -o plain.wav").stdout.replace("plain.wav", "harp.wav")
    followed = run_command("{command} --follow 100").stdout
    expect followed != plain and without_follow(followed) == plain
    expect saved("harp.wav") == saved("plain.wav")
  })
}

// The dB column

test "an overtone that the pluck leaves silent is faint" with scenarios {
  expected = """
    With no pegs, this line should sound 110.00 Hz (A2).

                                   v
    |------------------------------------------------------------|
    The lowest frequency above 2.50 Hz is 110.00 Hz (A2). The strongest are:
        Hz  x bare  note       dB
    110.00   1.000  A2        0.0  ##############################
    330.00   3.000  E4 +2c  -10.1  ########################
    The note and its overtones, with their shifts in cents:
    #      Hz  note    from bare     dB
    1  110.00  A2            0.0    0.0
    2  220.00  A3            0.0  faint
    3  330.00  E4 +2c        0.0  -10.1
    4  440.00  A4            0.0  faint
    """
  expect_report("-p 1 --top 2 --follow 4", expected)
}

test "an overtone can be too low, or blurred by one that's beyond the count" with scenarios {
  expected = """
    With no pegs, this line should sound 5.00 Hz (below hearing).

                 v
    |------------------o-----------------------o-----------------|
    The lowest frequency above 3.20 Hz is 12.98 Hz (below hearing). The strongest are:
       Hz  x bare  note        dB
    16.92   3.384  C#0 -41c   0.0  ##############################
    33.46   6.692  C1 +39c   -5.5  ###########################
    The note and its overtones, with their shifts in cents:
    #     Hz  note           from bare       dB
    1   1.96  below hearing    -1625.2  too low
    2   3.20  below hearing    -1973.2  blurred
    3  12.98  below hearing     -250.8    -41.0
    4  16.92  C#0 -41c          -289.9  blurred
    5  16.96  C#0 -37c          -672.0  blurred
    6  25.26  G#0 -47c          -297.5    faint
    7  33.46  C1 +39c            -78.1  blurred
    """
  expect_report("-l 10 -t 100 -d 10 -p 2 --top 2 --follow 7 3:200 7:180", expected)
}

// In the file, number 2 is only 36 dB down. It's 4.2 cycles from number 1.
test "an overtone that goes missing beside another is blurred, and not faint" with scenarios {
  expected = """
    With no pegs, this line should sound 5.00 Hz (below hearing).

                                          v
    |----------------------o--------------------o---o------------|
    The lowest frequency above 2.50 Hz is 2.95 Hz (below hearing). The strongest are:
       Hz  x bare  note             dB
     2.95   0.590  below hearing   0.0  ##############################
    12.23   2.445  below hearing  -8.6  #########################
    The note and its overtones, with their shifts in cents:
    #     Hz  note           from bare       dB
    1   2.95  below hearing     -914.8      0.0
    2   5.03  below hearing    -1190.7  blurred
    3  12.23  below hearing     -354.1     -8.6
    4  14.66  below hearing     -537.5    -12.8
    5  18.60  D0 +23c           -511.5    -26.6
    6  24.02  G0 -34c           -384.8    faint
    7  27.60  A0 +6c            -411.2    -15.8
    8  29.84  A#0 +41c          -507.3    -17.0
    """
  expect_report("-l 10 -t 100 -d 10 -p 6.24 --top 2 --follow 8 3.68:45 7.27:20 7.86:84", expected)
}

test "an overtone that goes missing beside one that's beyond the count is blurred" with scenarios {
  expected = """
    With no pegs, this line should sound 110.00 Hz (A2).

           v
    |--------------------------------o----o----------------------|
    The lowest frequency above 15.63 Hz is 19.10 Hz (D#0 -31c). The strongest are:
        Hz  x bare  note        dB
    206.59   1.878  G#3 -9c    0.0  ##############################
    411.65   3.742  G#4 -15c  -2.2  ############################
    The note and its overtones, with their shifts in cents:
    #      Hz  note      from bare       dB
    1   19.10  D#0 -31c    -3031.2    -11.6
    2  193.87  G3 -19c      -218.9  blurred
    """
  expect_report("-s 0.32 -p 0.23 --top 2 --follow 2 1.07:65 1.24:1.3", expected)
}

// In the file, number 3 is 9 dB louder than the row that reads 0.0.
test "an overtone that goes missing beside one that's too low to measure is blurred"
    with scenarios {
  with_tool(() => {
    pegs = "0.3:3700 5.63:28 5.64:150 7.96:3400"
    towels = run_command("-l 10 -t 100 -d 10 -r 6.32 --follow 6 {pegs}").stdout
    expect towels.contains("too low\n3   2.82  below hearing    -2891.6  blurred\n")
  })
}

// In the file, number 3 is 15 dB under number 2, and 73 dB under number 1.
test "the 60 dB cut counts from the loudest tone, even if that's too low to list" with scenarios {
  expected = """
    1   1.07  below hearing    -3266.5  too low
    2   7.18  below hearing    -1173.0      0.0
    3  14.29  below hearing     -684.3    faint
    """
  with_tool(() => {
    pegs = "1.783295:3.992 0.373368:3173 2.5:0.2949"
    expect run_command("-l 5 -d 10 -t 50 --follow 5 {pegs}").stdout.contains(expected)
  })
}

test "a sound that's too short to measure still has its overtones followed" with scenarios {
  expected = """
    With no pegs, this line should sound 110.00 Hz (A2).

           v
    |---------------o--------------------------------------------|
    The sound is too short to measure so low a line. That takes at least --seconds 0.08 and --ring 0.16.
    The note and its overtones, with their shifts in cents:
    #      Hz  note     from bare       dB
    1   80.65  E2 -37c     -537.2  too low
    2  165.01  E3 +2c      -498.0  too low
    """
  expect_report("-s 0.05 --follow 2 0.5:3", expected)
}

// Where the table ends

test "--follow's table ends where the sound isn't true to a real line" with scenarios {
  expected = """
    With no pegs, this line should sound 5000.00 Hz (D#8 +8c).

           v
    |------------------------------------------------------------|
    The lowest frequency above 2.50 Hz is 5000.00 Hz (D#8 +8c). The strongest are:
         Hz  x bare  note      dB
    5000.00   1.000  D#8 +8c  0.0  ##############################
    The note and its overtones, with their shifts in cents:
    #       Hz  note     from bare   dB
    1  5000.00  D#8 +8c        0.0  0.0
    From number 2 on, the sound isn't true to a real line.
    """
  expect_report("-l 0.044 --top 1 --follow 3", expected)
}

test "if even the note isn't true to a real line, --follow says only that" with scenarios {
  expected = """
    With no pegs, this line should sound 4400.00 Hz (C#8 -14c).

           v
    |--------------------------o---------------------------------|
    The lowest frequency above 2.50 Hz is 569.09 Hz (C#5 +45c). The strongest are:
          Hz  x bare  note      dB
    10632.40   2.416  E9 +14c  0.0  ##############################
    From number 1 on, the sound isn't true to a real line.
    """
  expect_report("-l 0.05 --top 1 --follow 2 0.022:3", expected)
}
