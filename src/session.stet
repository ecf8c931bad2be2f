// Deals a run's plucks out to workers, and collects what they report.
import ./line { Line, Peg }

// `newest` is the peg that was just clipped on, if they're being added one by one.
pub data Pluck { number: Size, line: Line, newest: Peg? }

pub type Session {
  line: Line,
  pegs_to_add: List<Peg>,  // one for each pluck after the first
  texts: List<Text> = [],  // one for each pluck that has been dealt
}

// This tries every peg, so that a bad one is refused before any sound is made.
pub fn Session.new(bare: Line, pegs: [Peg], one_by_one: Bool) -> Session {
  var pegged = copy bare
  for peg in pegs { pegged.clip(peg) }
  if one_by_one {
    Session { line: bare, pegs_to_add: pegs }
  } else {
    Session { line: pegged, pegs_to_add: [] }
  }
}

pub fn Session.pluck_count(self) -> Size { @pegs_to_add.size + 1 }

pub fn Session.next(edit self) -> Pluck? {
  number = @texts.size
  if number == @pluck_count() { return none }

  newest: Peg? = @pegs_to_add.get(number - 1)
  if newest is some(peg) {
    @line.clip(peg) catch _ { panic("every peg has been tried") }
  }

  @texts.push("")
  Pluck { number, line: @line, newest }
}

pub fn Session.finish(edit self, number: Size, take report: Text) { @texts[number] = report }

pub fn Session.reports(self) -> Text { @texts.join("") }
