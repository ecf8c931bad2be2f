// These tests run the real main on a simulated machine, and check the file that it saves. They
// share their helpers with the main_*.tests files, which each have a subject of their own.
import server/scenarios {
  CommandResult, check_all_or_nothing, read_file, read_file_bytes, run_command,
}

pub fn with_tool(scene: fn()) {
  scenarios.run(main, autostart: false, files: [("harp.wav", "the old sound")], scene)
}

pub fn saved(path: Str) -> List<u8> { read_file_bytes(path) else panic("{path} is missing") }

// Each `expect_` helper runs its command on a new machine, and so needs no `with_tool` around it.
pub fn expect_report(command: Str, report: Str) {
  with_tool(() => {
    expect run_command(command)
      == CommandResult { stdout: "{report}\n\nSaved the sound in harp.wav.\n" }
  })
}

pub fn expect_refusal(command: Str, message: Str) {
  with_tool(() => {
    expect run_command(command) == CommandResult { exit_code: 2, stderr: "harp: {message}\n" }
    expect read_file("harp.wav") == "the old sound"
  })
}

test "the command saves a whole WAV file, which lasts as long as it was asked to" with scenarios {
  with_tool(() => {
    expect run_command("0.5 1.2:4 --ring 0.5").exit_code == 0
    expect saved("harp.wav").size == 44 + 48_000
    expect saved("harp.wav").starts_with(wav.header(24_000))

    expect run_command("--seconds 0.25 -o short.wav").exit_code == 0
    expect saved("short.wav").size == 44 + 24_000
  })
}

test "the order of the pegs doesn't change the sound, but their weight does" with scenarios {
  with_tool(() => {
    for command in ["0.5:3 1.2:4 -o a", "1.2:4 0.5 -o b", "0.5:4 1.2:3 -o c"] {
      expect run_command("{command} -s 0.1").exit_code == 0
    }

    expect saved("a") == saved("b") and saved("a") != saved("c")
  })
}

test "--one-by-one plays the bare line, and then adds each peg in the order given" with scenarios {
  with_tool(() => {
    output = run_command("--one-by-one 1.2:4 0.5 -s 0.1").stdout
    var sounds = wav.header(3 * 4800)
    for pegs in ["", "1.2:4", "1.2:4 0.5"] {
      alone = run_command("-s 0.1 -o alone.wav {pegs}").stdout
      sounds.extend(saved("alone.wav")[44..])
      expect output.contains(alone.split_text("\n\n").get(1) else panic("there's a table"))
    }

    expect saved("harp.wav") == sounds
    expect output.lines().filter(each => each.starts_with("Clip"))
      == ["Clip on 4 g at 1.2 m:", "Clip on 3 g at 0.5 m:"]
  })
}

test "--out says where the sound is saved, and harp.wav is then left alone" with scenarios {
  expected = """
    With no pegs, this line should sound 110.00 Hz (A2).

                                   v
    |------------------------------o-----------------------------|
    The lowest frequency above 2.50 Hz is 79.99 Hz (D#2 +48c). The strongest are:
        Hz  x bare  note         dB
     79.99   0.727  D#2 +48c    0.0  ##############################
    261.33   2.376  C4 -2c    -13.4  #######################
    """
  with_tool(() => {
    expect run_command("-p 1 --top 2 -o plucked.wav 1:2")
      == CommandResult { stdout: "{expected}\n\nSaved the sound in plucked.wav.\n" }
    expect saved("plucked.wav").size == 44 + 4 * 96_000
    expect read_file("harp.wav") == "the old sound"
  })
}

test "a file that can't be saved is reported, and nothing is saved" with scenarios {
  with_tool(() => {
    expect run_command("-s 0.1 -o missing/a.wav")
      == CommandResult { exit_code: 1, stderr: "harp: \"missing/a.wav\": no such file or folder\n" }
    expect read_file_bytes("missing/a.wav") is none and read_file("harp.wav") == "the old sound"
  })
}

test "whatever fails, the file is the old one or the new one" with scenarios {
  with_tool(() => check_all_or_nothing("0.5 -s 0.1"))
}

test "whatever fails during several plucks, the file is the old one or the new one" with scenarios {
  with_tool(() => check_all_or_nothing("--one-by-one 0.5 1.2 -s 0.01"))
}
