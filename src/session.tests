import ./drawn
import ./usual

type CoreCount = Int where 1 <= it <= 12

test "on any number of cores, each pluck is saved once, and reported once and in order" (
  core_count: CoreCount,
  peg_count: drawn.FewPegs,
  one_by_one: Bool,
) {
  pegs = List.filled_by(peg_count, i => Peg { position: 1_000_000 - 100_000 * i, weight: 3.0 })
  var session = Session(usual.bare_line(), pegs, one_by_one, core_count)
  var jobs = List<(Pluck, Duty)>()
  while session.next() is some(job) { jobs.push(job) }
  expect 1 <= session.worker_count() <= min(core_count, jobs.size)

  expected: List<Int> = if one_by_one { List.filled_by(peg_count + 1, i => i) } else { [peg_count] }
  expect jobs.filter(job => job.1.saves).map(job => Int(job.0.line.pegs.size)) == expected
  expect jobs.count(job => job.1.reports) == expected.size

  for (pluck, duty) in reverse jobs {
    if duty.reports { session.finish(pluck.number, "{pluck.line.pegs.size}") }
  }

  expect session.reports() == expected.map(count => "{count}").join("")
}
