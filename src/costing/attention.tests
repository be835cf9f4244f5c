import ./periods { Duty, Period }
import ./samples { work }
import ./spans { Span }

fn divided(seconds: Int, needs: [Attention], duty: Duty = :on_duty) -> Division {
  period = Period { span: Span { start: 0, end: seconds }, duty }
  operations = needs.map(attention => work("Spool", 0, 2400, attention))
  divide(TimeSlice { period, stage: :straight, is_double: false, operations })
}

test "setting up a lathe takes the whole slice while two mills cut" {
  expect divided(3600, [:tending(100), :setup, :tending(25)])
    == Division { labor: [0, 3600, 0], idle: 0 }
}

test "tending takes what it needs, and the rest is idle" {
  expect divided(3600, [:tending(25), :tending(50), :unattended])
    == Division { labor: [900, 1800, 0], idle: 900 }
  expect divided(3600, []) == Division { labor: [], idle: 3600 }
}

test "a machinist who is needed too much is shared in proportion" {
  expect divided(3600, [:tending(100), :tending(50)]) == Division { labor: [2400, 1200], idle: 0 }
}

test "seconds that don't divide evenly are still all charged" {
  expect divided(100, [:tending(50), :tending(50), :tending(50)])
    == Division { labor: [34, 33, 33], idle: 0 }
}

test "a paid break is idle, and an unpaid one doesn't count" {
  expect divided(900, [:setup, :tending(50)], :off_duty_paid)
    == Division { labor: [0, 0], idle: 900 }
  expect divided(900, [:setup, :tending(50)], :off_duty_unpaid)
    == Division { labor: [0, 0], idle: 0 }
}
