// Deals a run's plucks out to workers, and collects what they report.
import ./line { Line, Peg }

// `newest` is the peg that was just clipped on, if they're being added one by one.
pub data Pluck { number: Size, line: Line, newest: Peg? }

// What a worker is to make of a pluck.
pub table Duty | saves: Bool | reports: Bool {
  sound        | true        | false
  report       | false       | true
  both         | true        | true
}

pub type Session {
  line: Line,
  pegs_to_add: List<Peg>,  // one for each pluck after the first
  core_count: Size,
  texts: List<Text> = [],     // one for each pluck that has been dealt
  unreported: Pluck? = none,  // one whose sound alone has been dealt
}
  claim @texts.size <= @pegs_to_add.size + 1

// This tries every peg, so that a bad one is refused before any sound is made.
pub fn Session.new(bare: Line, pegs: [Peg], one_by_one: Bool, core_count: Size) -> Session {
  claim if succeeds {
    result.dealt_count() == 0 and result.pluck_count() == if one_by_one { pegs.size + 1 } else { 1 }
  }

  var pegged = copy bare
  for peg in pegs { pegged.clip(peg) }
  if one_by_one {
    Session { line: bare, pegs_to_add: pegs, core_count }
  } else {
    Session { line: pegged, pegs_to_add: [], core_count }
  }
}

pub fn Session.pluck_count(self) -> Size { @pegs_to_add.size + 1 }

// A core that would be idle can play a pluck's start again for the report, so that the sound
// needn't wait for that.
fn Session.has_spare_cores(self) -> Bool { 2 * @pluck_count() <= @core_count }

pub fn Session.worker_count(self) -> Size {
  if @has_spare_cores() { 2 * @pluck_count() } else { min(@pluck_count(), @core_count) }
}

// How many plucks have been dealt out to be saved.
pub spec fn Session.dealt_count(self) -> Int { @texts.size }

pub fn Session.next(edit self) -> (Pluck, Duty)? {
  // Each pluck is dealt out to be saved just once, in order, and there's work until they all are.
  claim if result is some((pluck, duty)) and duty.saves {
    pluck.number == (old self).dealt_count() and @dealt_count() == pluck.number + 1
  } else {
    @dealt_count() == (old self).dealt_count()
  }

  claim @dealt_count() <= @pluck_count() and @pluck_count() == (old self).pluck_count()
  claim if result is none { @dealt_count() == @pluck_count() }

  if @unreported.take() is some(pluck) { return (pluck, :report) }

  pluck = try @next_pluck()
  if not @has_spare_cores() { return (pluck, :both) }
  @unreported = pluck
  (pluck, :sound)
}

fn Session.next_pluck(edit self) -> Pluck? {
  number = @texts.size
  if number == @pluck_count() { return none }

  newest: Peg? = @pegs_to_add.get(number - 1)
  if newest is some(peg) {
    @line.clip(peg) catch _ { panic("every peg has been tried") }
  }

  @texts.push("")
  Pluck { number, line: @line, newest }
}

pub fn Session.finish(edit self, number: Size, take report: Text) {
  claim @dealt_count() == (old self).dealt_count() and @pluck_count() == (old self).pluck_count()

  @texts[number] = report
}

pub fn Session.reports(self) -> Text { @texts.join("") }
