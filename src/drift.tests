// What the tests allow for the simulation's own error, against the theory of an ideal string.
import ./line { Line }

// A pegged line's error grows with the square of its bare pitch. In 40,000 lines, the note was at
// most 23.4 cents out, on the highest.
fn kilohertz_squared(line: Line) -> F64 { (line.bare_pitch() / 1000.0).powi(2) }

pub fn cents_on(line: Line) -> F64 { 1.2 * kilohertz_squared(line) }

// The same as a share of the frequency, rounded up.
pub fn share_on(line: Line) -> F64 { 0.000_7 * kilohertz_squared(line) }

// On any line, an overtone is out by a further share, which grows with the square of its frequency.
pub fn share_at(hertz: F64) -> F64 { (hertz / 10_000.0).powi(2) }
