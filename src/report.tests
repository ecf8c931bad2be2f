import ./listening { start_of }
import ./measurement { table_for }
import ./spectrum { silence }
import ./usual

test "the picture has room for a peg or a pluck at either end" {
  pegs = [19_000, 1_000_000, 1_981_000].map(position => Peg { position, weight: 3.0 })
  line = usual.with_pegs(pegs)
  cord = "|o{"-".repeat(29)}o{"-".repeat(28)}o|\n"
  expect picture(line, 1) == " v\n{cord}"
  expect picture(line, 1_999_999) == "{" ".repeat(60)}v\n{cord}"
}

test "a sound that's too short gets advice that works, in place of a table" {
  line = usual.with_length(44_000_000)
  expect table_for(line, 3.2, start_of(line, 4_400_000, 3.2, 76_799), 1)
    == "The sound is too short to measure so low a line. That takes at least "
      + "--seconds 1.6 and --ring 3.2.\n"
  expect table_for(line, 3.2, start_of(line, 4_400_000, 3.2, 76_800), 1)
    .contains("5.00   1.000  below hearing")
}

test "silence has no table" {
  expect table_for(usual.bare_line(), 4.0, silence(4800), 8)
    == "No frequency could be picked out, and anything under 50.00 Hz is too low to measure.\n"
}
