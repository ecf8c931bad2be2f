import ./damping { radians_per_sample }
import ./stretch { Waves }

// One peg, with no damping.
type Junction { row: Junctions }

fn Junction.new(weight: F64) -> Junction {
  var junctions = Junctions()
  junctions.make_peg(3, weight)
  Junction { row: junctions }
}

fn Junction.scatter(edit self, arriving: Waves) -> Waves {
  (left, right) = @row.scatter([arriving.rightward; 8], [arriving.leftward; 8], fade: 1.0)
  Waves { rightward: right[3], leftward: left[3] }
}

type Weight = F64 where 0.0 <= it <= 1e6
type Velocity = F64 where -1000.0 <= it <= 1000.0

test "a weightless peg lets both waves pass" {
  var junction = Junction(0.0)
  waves = Waves { rightward: 3.0, leftward: -0.5 }
  for _ in 0..3 { expect junction.scatter(waves) == waves }
}

test "a very heavy peg reflects both waves upside down, as a post does" {
  var junction = Junction(1e12)
  leaving = junction.scatter(Waves { rightward: 3.0, leftward: -0.5 })
  expect leaving.leftward.is_near(-3.0, 1e-9) and leaving.rightward.is_near(0.5, 1e-9)
}

// A mass m on a string of impedance Z passes 1 / (1 + (w m / 2 Z)^2) of the power at frequency w.
test "a peg passes the bass and reflects the treble, as a real mass does" {
  hertz = each(50.0, 200.0, 1000.0)
  weight = each(5.0, 130.0)
  angle = radians_per_sample(hertz)
  var junction = Junction(weight), passed = 0.0, reflected = 0.0

  // The first 4,800 samples let the peg settle, and the rest are a whole number of periods.
  for i in 0..9600 {
    leaving = junction.scatter(Waves { rightward: (angle * F64(i)).sin(), leftward: 0.0 })
    if i >= 4800 {
      passed += leaving.rightward.powi(2) / 2400.0
      reflected += leaving.leftward.powi(2) / 2400.0
    }
  }

  expect (passed * (1.0 + (angle * weight / 2.0).powi(2)) - 1.0).abs() < 0.005
  expect (passed + reflected - 1.0).abs() < 1e-9
}

test "a peg never gives out more energy than it was given" (
  weight: Weight,
  arrivals: List<(Velocity, Velocity)>,
) {
  var junction = Junction(weight), given = 0.0, returned = 0.0
  for (rightward, leftward) in arrivals {
    leaving = junction.scatter(Waves { rightward, leftward })
    given += rightward.powi(2) + leftward.powi(2)
    returned += leaving.rightward.powi(2) + leaving.leftward.powi(2)
    expect returned <= given * (1.0 + 1e-9) + 1e-200
  }
}
