// These tests run the real main on a simulated machine, and check the file that it saves. They
// share their helpers with the main_*.tests files, which each have a subject of their own.
import server/scenarios {
  CommandResult, check_all_or_nothing, read_file, read_file_bytes, run_command,
}

pub fn with_tool(scene: fn()) {
  scenarios.run(main, autostart: false, files: [("harp.wav", "the old sound")], scene)
}

pub fn saved(path: Str) -> List<u8> { read_file_bytes(path) else panic("{path} is missing") }

// Each `expect_` helper runs its command on a new machine, and so needs no `with_tool` around it.
pub fn expect_report(command: Str, report: Str) {
  with_tool(() => {
    expect run_command(command)
      == CommandResult { stdout: "{report}\n\nSaved the sound in harp.wav.\n" }
  })
}

pub fn expect_refusal(command: Str, message: Str) {
  with_tool(() => {
    expect run_command(command) == CommandResult { exit_code: 2, stderr: "harp: {message}\n" }
    expect read_file("harp.wav") == "the old sound"
  })
}

test "it saves a whole WAV file, which lasts as long as it was asked to" with scenarios {
  with_tool(() => {
    expect run_command("0.5 1.2:4 --ring 0.5").exit_code == 0
    expect saved("harp.wav").size == 44 + 48_000
    expect saved("harp.wav").starts_with(wav.header(24_000))

    expect run_command("--seconds 0.25 -o short.wav").exit_code == 0
    expect saved("short.wav").size == 44 + 24_000
  })
}

test "the order of the pegs doesn't change the sound, but their weight does" with scenarios {
  with_tool(() => {
    for command in ["0.5:3 1.2:4 -o a", "1.2:4 0.5 -o b", "0.5:4 1.2:3 -o c"] {
      expect run_command("{command} -s 0.1").exit_code == 0
    }

    expect saved("a") == saved("b") and saved("a") != saved("c")
  })
}

test "a file that can't be saved is reported" with scenarios {
  with_tool(() => {
    expect run_command("-s 0.1 -o missing/a.wav")
      == CommandResult { exit_code: 1, stderr: "harp: \"missing/a.wav\": no such file or folder\n" }
  })
}

test "whatever fails, the file is the old one or the new one" with scenarios {
  with_tool(() => check_all_or_nothing("0.5 -s 0.1"))
}

test "that holds when several plucks are made at once" with scenarios {
  with_tool(() => check_all_or_nothing("--one-by-one 0.5 1.2 -s 0.01"))
}

// A central peg as heavy as the line lowers the note to 0.5477 of its pitch, where x tan x = 1, and
// leaves the even harmonics alone.
test "it reports the strongest frequencies" with scenarios {
  expected = """
    With no pegs, this line should sound 110.00 Hz (A2).

           v
    |------------------------------o-----------------------------|
    The lowest frequency above 10.00 Hz is 60.25 Hz (B1 -42c). The strongest are:
        Hz  x bare  note       dB
    220.00   2.000  A3        0.0  ##############################
    239.89   2.181  B3 -50c  -0.8  #############################
    440.00   4.000  A4       -2.1  ############################

    Saved the sound in harp.wav.
    """
  with_tool(() => {
    expect run_command("1:5 -s 0.5 --top 3") == CommandResult { stdout: "{expected}\n" }
  })
}

// By the theory of a loaded string, the first line's lowest modes are at 1.37, 9.16 and 9.88 Hz,
// and the second's are at 17.49, 30.52 and 187.28 Hz.
test "two modes that beat aren't reported as a frequency that's beside them" with scenarios {
  with_tool(() => {
    towels = run_command("-l 10 -t 100 -d 10 -p 2.75 -s 2 3.75:20 4.5:500").stdout
    expect towels.contains("The lowest frequency above 2.50 Hz is 9.16 Hz")

    short = run_command("-r 0.2 -p 1.3 0.35:50 1.4:1 1.5:100").stdout
    expect short.contains("The lowest frequency above 50.00 Hz is 187.31 Hz")
  })
}

// This line has strong modes at 1.91 and 3.12 Hz, which two seconds can't tell apart.
test "a mode that's swamped by one too low to measure isn't said not to be there" with scenarios {
  with_tool(() => {
    shirts = run_command("-l 10 -t 100 -d 10 -p 2 -s 2 3:200 7:200").stdout
    expect shirts.contains("The lowest frequency above 3.12 Hz is 12.96 Hz")
  })
}

// In the file, 92.37 Hz is 20 dB louder than 136.89 Hz.
test "a loud tone that was missed isn't said not to be there" with scenarios {
  expected = """
    With no pegs, this line should sound 110.00 Hz (A2).

                                                           v
    |------------o--o--o-----o--------------o--o-----------------|
    The lowest frequency above 92.37 Hz is 136.89 Hz (C#3 -21c). The strongest are:
        Hz  x bare  note       dB
    136.89   1.244  C#3 -21c  0.0  ##############################
    """
  expect_report("-s 0.1 -p 1.8 0.4:10 0.5:1 0.6:10 0.8:10 1.3:1 1.4:10", expected)
}

test "nor is one that blurs into the lowest that was found" with scenarios {
  expected = """
    With no pegs, this line should sound 5.00 Hz (below hearing).

           v
    |----------------------------o-------------------------------|
    The lowest frequency above 9.79 Hz is 10.72 Hz (below hearing). The strongest are:
       Hz  x bare  note             dB
    10.72   2.144  below hearing   0.0  ##############################
    20.97   4.193  E0 +30c        -1.3  #############################
    The note and its overtones, with their shifts in cents:
    #     Hz  note           from bare       dB
    1   2.08  below hearing    -1517.5  too low
    2   9.79  below hearing      -36.8  blurred
    3  10.72  below hearing     -581.3  blurred
    """
  expect_report("-l 10 -t 100 -d 10 --top 2 --follow 3 4.8:200", expected)
}

test "nor is one that's too faint to list" with scenarios {
  expected = """
    With no pegs, this line should sound 5.00 Hz (below hearing).

           v
    |-----------------------o------------------------------------|
    The lowest frequency above 8.25 Hz is 12.87 Hz (below hearing). The strongest are:
       Hz  x bare  note            dB
    12.87   2.574  below hearing  0.0  ##############################
    The note and its overtones, with their shifts in cents:
    #     Hz  note           from bare       dB
    1   1.01  below hearing    -2760.6  too low
    2   8.25  below hearing     -333.8    faint
    3  12.87  below hearing     -265.0      0.0
    """
  expect_report("-l 10 -t 100 -d 10 --top 1 --follow 3 3.9:1000", expected)
}

// The file has a clear tone at 4.84 Hz.
test "if no frequency is found, the report doesn't say that there's none" with scenarios {
  expected = """
    With no pegs, this line should sound 5.00 Hz (below hearing).

                                                              v
    |------o--o-----o--------------o-----------------o-----o-----|
    No frequency could be picked out, and anything under 2.50 Hz is too low to measure.
    The note and its overtones, with their shifts in cents:
    #     Hz  note           from bare       dB
    1   1.52  below hearing    -2056.8  too low
    2   2.49  below hearing    -2406.7  too low
    3   3.37  below hearing    -2583.3  blurred
    4   4.84  below hearing    -2457.3  blurred
    5   5.79  below hearing    -2532.2  blurred
    6   7.99  below hearing    -2290.9  blurred
    7  17.15  C#0 -18c         -1235.3    faint
    """
  expect_report(
    "-l 10 -t 100 -d 10 -p 9.5 --follow 7 1:200 1.5:200 2.5:200 5:200 8:200 9:200",
    expected,
  )
}

test "one by one, it plays the bare line and then adds each peg in the order given" with scenarios {
  with_tool(() => {
    output = run_command("--one-by-one 1.2:4 0.5 -s 0.1").stdout
    var sounds = wav.header(3 * 4800)
    for pegs in ["", "1.2:4", "1.2:4 0.5"] {
      alone = run_command("-s 0.1 -o alone.wav {pegs}").stdout
      sounds.extend(saved("alone.wav")[44..])
      expect output.contains(alone.split_text("\n\n").get(1) else panic("there's a table"))
    }

    expect saved("harp.wav") == sounds
    expect output.lines().filter(each => each.starts_with("Clip"))
      == ["Clip on 4 g at 1.2 m:", "Clip on 3 g at 0.5 m:"]
  })
}

// Leaves out what --follow adds, which runs to the end of its pluck's report.
fn without_follow(output: Str) -> Text {
  output.split_text("\n\n")
    .map(part => "{part.cut_text("\nThe note and").0.cut_text("\nFrom number").0}")
    .join("\n\n")
}

test "--follow changes neither the sound nor the rest of the report" with scenarios {
  with_tool(() => {
    command = each("-s 0.2 1", "-s 0.1 --one-by-one 1.2:40 0.5", "-s 0.01", "-l 0.05 -s 0.1 0.022")
    plain = run_command("{command} -o plain.wav").stdout.replace("plain.wav", "harp.wav")
    followed = run_command("{command} --follow 100").stdout
    expect followed != plain and without_follow(followed) == plain
    expect saved("harp.wav") == saved("plain.wav")
  })
}

test "--follow says what became of each harmonic" with scenarios {
  expected = """
    With no pegs, this line should sound 110.00 Hz (A2).

           v
    |------------------------------o-----------------------------|
    The lowest frequency above 2.50 Hz is 71.51 Hz (D2 -46c). The strongest are:
        Hz  x bare  note       dB
     71.51   0.650  D2 -46c  -2.4  ############################
    220.00   2.000  A3        0.0  ##############################
    250.53   2.278  B3 +25c  -1.1  #############################
    440.00   4.000  A4       -2.7  ############################
    The note and its overtones, with their shifts in cents:
    #      Hz  note     from bare    dB
    1   71.51  D2 -46c     -745.6  -2.4
    2  220.00  A3             0.0   0.0
    3  250.53  B3 +25c     -477.0  -1.1
    4  440.00  A4             0.0  -2.7
    """
  expect_report("1:3 --top 4 --follow 4", expected)
}

test "one by one, it gives each peg's own shift too" with scenarios {
  expected = """
    With no pegs, this line should sound 110.00 Hz (A2).

           v
    |------------------------------------------------------------|
    The lowest frequency above 2.50 Hz is 110.00 Hz (A2). The strongest are:
        Hz  x bare  note   dB
    110.00   1.000  A2    0.0  ##############################
    The note and its overtones, with their shifts in cents:
    #      Hz  note    from bare    dB
    1  110.00  A2            0.0   0.0
    2  220.00  A3            0.0  -0.6
    3  330.00  E4 +2c        0.0  -1.7
    4  440.00  A4            0.0  -3.3

    Clip on 3 g at 1 m:
           v
    |------------------------------o-----------------------------|
    The lowest frequency above 2.50 Hz is 71.51 Hz (D2 -46c). The strongest are:
        Hz  x bare  note   dB
    220.00   2.000  A3    0.0  ##############################
    The note and its overtones, with their shifts in cents:
    #      Hz  note     from bare  this peg    dB
    1   71.51  D2 -46c     -745.6    -745.6  -2.4
    2  220.00  A3             0.0       0.0   0.0
    3  250.53  B3 +25c     -477.0    -477.0  -1.1
    4  440.00  A4             0.0       0.0  -2.7

    Clip on 1.5 g at 0.4 m:
           v
    |------------o-----------------o-----------------------------|
    The lowest frequency above 2.50 Hz is 68.93 Hz (C#2 -9c). The strongest are:
        Hz  x bare  note      dB
    583.30   5.303  D5 -12c  0.0  ##############################
    The note and its overtones, with their shifts in cents:
    #      Hz  note      from bare  this peg     dB
    1   68.93  C#2 -9c      -809.1     -63.5   -7.6
    2  157.20  D#3 +18c     -581.9    -581.9   -4.1
    3  237.08  A#3 +29c     -572.5     -95.5  -39.6
    4  405.87  G#4 -40c     -139.8    -139.8  -21.8
    """
  expect_report("--one-by-one --top 1 --follow 4 1 0.4:1.5", expected)
}

test "an overtone that the pluck leaves silent is faint" with scenarios {
  expected = """
    With no pegs, this line should sound 110.00 Hz (A2).

                                   v
    |------------------------------------------------------------|
    The lowest frequency above 2.50 Hz is 110.00 Hz (A2). The strongest are:
        Hz  x bare  note       dB
    110.00   1.000  A2        0.0  ##############################
    330.00   3.000  E4 +2c  -10.1  ########################
    The note and its overtones, with their shifts in cents:
    #      Hz  note    from bare     dB
    1  110.00  A2            0.0    0.0
    2  220.00  A3            0.0  faint
    3  330.00  E4 +2c        0.0  -10.1
    4  440.00  A4            0.0  faint
    """
  expect_report("-p 1 --top 2 --follow 4", expected)
}

test "an overtone can be too low, or blurred by one that's beyond the count" with scenarios {
  expected = """
    With no pegs, this line should sound 5.00 Hz (below hearing).

                 v
    |------------------o-----------------------o-----------------|
    The lowest frequency above 3.20 Hz is 12.98 Hz (below hearing). The strongest are:
       Hz  x bare  note        dB
    16.92   3.384  C#0 -41c   0.0  ##############################
    33.46   6.692  C1 +39c   -5.5  ###########################
    The note and its overtones, with their shifts in cents:
    #     Hz  note           from bare       dB
    1   1.96  below hearing    -1625.2  too low
    2   3.20  below hearing    -1973.2  blurred
    3  12.98  below hearing     -250.8    -41.0
    4  16.92  C#0 -41c          -289.9  blurred
    5  16.96  C#0 -37c          -672.0  blurred
    6  25.26  G#0 -47c          -297.5    faint
    7  33.46  C1 +39c            -78.1  blurred
    """
  expect_report("-l 10 -t 100 -d 10 -p 2 --top 2 --follow 7 3:200 7:180", expected)
}

// In the file, number 2 is only 36 dB down. It's 4.2 cycles from number 1.
test "an overtone that goes missing beside another is blurred, and not faint" with scenarios {
  expected = """
    With no pegs, this line should sound 5.00 Hz (below hearing).

                                          v
    |----------------------o--------------------o---o------------|
    The lowest frequency above 2.50 Hz is 2.95 Hz (below hearing). The strongest are:
       Hz  x bare  note             dB
     2.95   0.590  below hearing   0.0  ##############################
    12.23   2.445  below hearing  -8.6  #########################
    The note and its overtones, with their shifts in cents:
    #     Hz  note           from bare       dB
    1   2.95  below hearing     -914.8      0.0
    2   5.03  below hearing    -1190.7  blurred
    3  12.23  below hearing     -354.1     -8.6
    4  14.66  below hearing     -537.5    -12.8
    5  18.60  D0 +23c           -511.5    -26.6
    6  24.02  G0 -34c           -384.8    faint
    7  27.60  A0 +6c            -411.2    -15.8
    8  29.84  A#0 +41c          -507.3    -17.0
    """
  expect_report("-l 10 -t 100 -d 10 -p 6.24 --top 2 --follow 8 3.68:45 7.27:20 7.86:84", expected)
}

test "that holds when the other is beyond the count" with scenarios {
  expected = """
    With no pegs, this line should sound 110.00 Hz (A2).

           v
    |--------------------------------o----o----------------------|
    The lowest frequency above 15.63 Hz is 19.10 Hz (D#0 -31c). The strongest are:
        Hz  x bare  note        dB
    206.59   1.878  G#3 -9c    0.0  ##############################
    411.65   3.742  G#4 -15c  -2.2  ############################
    The note and its overtones, with their shifts in cents:
    #      Hz  note      from bare       dB
    1   19.10  D#0 -31c    -3031.2    -11.6
    2  193.87  G3 -19c      -218.9  blurred
    """
  expect_report("-s 0.32 -p 0.23 --top 2 --follow 2 1.07:65 1.24:1.3", expected)
}

// In the file, number 3 is 9 dB louder than the row that reads 0.0.
test "it also holds when the other is too low to measure" with scenarios {
  with_tool(() => {
    pegs = "0.3:3700 5.63:28 5.64:150 7.96:3400"
    towels = run_command("-l 10 -t 100 -d 10 -r 6.32 --follow 6 {pegs}").stdout
    expect towels.contains("too low\n3   2.82  below hearing    -2891.6  blurred\n")
  })
}

// In the file, number 3 is 15 dB under number 2, and 73 dB under number 1.
test "the 60 dB cut counts from the loudest tone, even if that's too low to list" with scenarios {
  expected = """
    1   1.07  below hearing    -3266.5  too low
    2   7.18  below hearing    -1173.0      0.0
    3  14.29  below hearing     -684.3    faint
    """
  with_tool(() => {
    pegs = "1.783295:3.992 0.373368:3173 2.5:0.2949"
    expect run_command("-l 5 -d 10 -t 50 --follow 5 {pegs}").stdout.contains(expected)
  })
}

test "a sound that's too short to measure still has its overtones followed" with scenarios {
  expected = """
    With no pegs, this line should sound 110.00 Hz (A2).

           v
    |---------------o--------------------------------------------|
    The sound is too short to measure so low a line. That takes at least --seconds 0.08 and --ring 0.16.
    The note and its overtones, with their shifts in cents:
    #      Hz  note     from bare       dB
    1   80.65  E2 -37c     -537.2  too low
    2  165.01  E3 +2c      -498.0  too low
    """
  expect_report("-s 0.05 --follow 2 0.5:3", expected)
}

test "the table ends where the sound isn't true" with scenarios {
  expected = """
    With no pegs, this line should sound 5000.00 Hz (D#8 +8c).

           v
    |------------------------------------------------------------|
    The lowest frequency above 2.50 Hz is 5000.00 Hz (D#8 +8c). The strongest are:
         Hz  x bare  note      dB
    5000.00   1.000  D#8 +8c  0.0  ##############################
    The note and its overtones, with their shifts in cents:
    #       Hz  note     from bare   dB
    1  5000.00  D#8 +8c        0.0  0.0
    From number 2 on, the sound isn't true to a real line.
    """
  expect_report("-l 0.044 --top 1 --follow 3", expected)
}

test "if even the note isn't true, there's only the sentence that says so" with scenarios {
  expected = """
    With no pegs, this line should sound 4400.00 Hz (C#8 -14c).

           v
    |--------------------------o---------------------------------|
    The lowest frequency above 2.50 Hz is 569.09 Hz (C#5 +45c). The strongest are:
          Hz  x bare  note      dB
    10632.40   2.416  E9 +14c  0.0  ##############################
    From number 1 on, the sound isn't true to a real line.
    """
  expect_report("-l 0.05 --top 1 --follow 2 0.022:3", expected)
}

test "--note says what tension it chose, at the top of the report" with scenarios {
  expected = """
    Tuned to A2 with a tension of 484 N.
    With no pegs, this line should sound 110.00 Hz (A2).

           v
    |------------------------------------------------------------|
    The lowest frequency above 2.50 Hz is 110.00 Hz (A2). The strongest are:
        Hz  x bare  note    dB
    110.00   1.000  A2     0.0  ##############################
    220.00   2.000  A3    -0.6  #############################
    """
  expect_report("--note A2 --top 2", expected)
}

test "a tuned line is pulled harder to make up for a peg" with scenarios {
  expected = """
    Tuned to A2 with a tension of 1145.35 N.
    With no pegs, this line should sound 169.22 Hz (E3 +46c).

           v
    |------------------------------o-----------------------------|
    The lowest frequency above 2.50 Hz is 110.00 Hz (A2). The strongest are:
        Hz  x bare  note       dB
    110.00   0.650  A2       -2.0  ############################
    338.43   2.000  E4 +46c   0.0  ##############################
    385.39   2.278  G4 -29c  -1.2  #############################
    The note and its overtones, with their shifts in cents:
    #      Hz  note     from bare    dB
    1  110.00  A2          -745.6  -2.0
    2  338.43  E4 +46c        0.0   0.0
    3  385.40  G4 -29c     -477.0  -1.2
    """
  expect_report("--note A2 --top 3 --follow 3 1:3", expected)
}

test "the tuning allows for the line's length and weight, and for every peg" with scenarios {
  expected = """
    Tuned to E2 with a tension of 31423.1 N.
    With no pegs, this line should sound 88.63 Hz (F2 +26c).

           v
    |------------------o-----o-----o-----------------------------|
    The lowest frequency above 2.50 Hz is 82.41 Hz (E2). The strongest are:
        Hz  x bare  note       dB
     82.41   0.930  E2        0.0  ##############################
    255.01   2.877  C4 -44c  -2.0  #############################
    342.68   3.866  F4 -33c  -1.9  #############################
    """
  expect_report("--note E2 -l 10 -d 10 --top 3 3 4 5", expected)
}

test "one by one, the last pluck lands on the note, which is spelled as it was given"
    with scenarios {
  expected = """
    Tuned to Bb1 with a tension of 345.866 N.
    With no pegs, this line should sound 92.99 Hz (F#2 +9c).

           v
    |------------------------------------------------------------|
    The lowest frequency above 2.50 Hz is 92.99 Hz (F#2 +9c). The strongest are:
       Hz  x bare  note      dB
    92.99   1.000  F#2 +9c  0.0  ##############################
    The note and its overtones, with their shifts in cents:
    #      Hz  note     from bare    dB
    1   92.99  F#2 +9c        0.0   0.0
    2  185.97  F#3 +9c        0.0  -0.6

    Clip on 3 g at 1 m:
           v
    |------------------------------o-----------------------------|
    The lowest frequency above 2.50 Hz is 60.45 Hz (B1 -37c). The strongest are:
        Hz  x bare  note      dB
    185.97   2.000  F#3 +9c  0.0  ##############################
    The note and its overtones, with their shifts in cents:
    #      Hz  note     from bare  this peg    dB
    1   60.45  B1 -36c     -745.6    -745.6  -2.4
    2  185.97  F#3 +9c        0.0       0.0   0.0

    Clip on 1.5 g at 0.4 m:
           v
    |------------o-----------------o-----------------------------|
    The lowest frequency above 2.50 Hz is 58.27 Hz (A#1). The strongest are:
        Hz  x bare  note     dB
    493.09   5.303  B4 -3c  0.0  ##############################
    The note and its overtones, with their shifts in cents:
    #      Hz  note     from bare  this peg    dB
    1   58.27  A#1         -809.1     -63.5  -8.1
    2  132.89  C3 +27c     -581.9    -581.9  -4.6
    """
  expect_report("--note Bb1 --one-by-one --top 1 --follow 2 1 0.4:1.5", expected)
}

test "a sound that's too short to measure is still tuned" with scenarios {
  expected = """
    Tuned to F#1 with a tension of 0.686249 N.
    With no pegs, this line should sound 82.84 Hz (E2 +9c).

           v
    |------------------------o-----------------------------------|
    The sound is too short to measure so low a line. That takes at least --seconds 0.1 and --ring 0.2.
    """
  expect_report("--note F#1 -l 0.5 -d 0.1 -s 0.02 0.2:0.05", expected)
}

fn expect_same_as_tension(note: Str, options: Str) {
  with_tool(() => {
    tuned = run_command("--note {note} {options}")
    expect tuned.stderr == "" and tuned.exit_code == 0
    sound = saved("harp.wav")

    (heading, some(rest)) = tuned.stdout.cut('\n') else panic("there's a report")
    tension = heading.trim_prefix("Tuned to {note} with a tension of ").trim_suffix(" N.")
    expect run_command("--tension {tension} {options}") == CommandResult { stdout: rest }
    expect saved("harp.wav") == sound
  })
}

test "the printed tension gives the same sound and the rest of the report" with scenarios {
  (note, options) = each(
    ("C#3", ""),
    ("Bb1", "--one-by-one --follow 3 1 0.4:1.5"),
    ("Cb0", "-l 10 -d 10 -p 2 7:180 3:200"),
    ("C8", "-l 0.05 0.022:0.01"),
    ("A0", "-l 0.5 -d 0.01322314"),  // the lowest tension
    ("A2", "-d 5165.31"),            // and the highest
  )
  expect_same_as_tension(note, "-s 0.2 {options}")
}
