import ./samples { between, coffee, day_shift, lunch, punched_shift }

test "breaks may be out of order, touch each other and end the shift" {
  shift = day_shift(breaks: [coffee(1445, 1500), lunch(1200, 1230), coffee(1145, 1200)])
  expect of_shift(shift, Policy {}) == [
    Period { span: between(700, 1145), duty: :on_duty },
    Period { span: between(1145, 1200), duty: :off_duty_paid },
    Period { span: between(1200, 1230), duty: :off_duty_unpaid },
    Period { span: between(1230, 1445), duty: :on_duty },
    Period { span: between(1445, 1500), duty: :off_duty_paid },
  ]
}

test "minutes that the grace drops are unpaid, even in a paid break" {
  shift = punched_shift(654, 1504, [coffee(656, 710)])
  expect of_shift(shift, Policy { grace_minutes: 7 }) == [
    Period { span: between(654, 656), duty: :off_duty_unpaid },
    Period { span: between(656, 700), duty: :off_duty_unpaid },
    Period { span: between(700, 710), duty: :off_duty_paid },
    Period { span: between(710, 1500), duty: :on_duty },
    Period { span: between(1500, 1504), duty: :off_duty_unpaid },
  ]
}

test "minutes that the grace adds are paid, and not on duty" {
  expect of_shift(punched_shift(703, 1456), Policy { grace_minutes: 7 }) == [
    Period { span: between(700, 703), duty: :off_duty_paid },
    Period { span: between(703, 1456), duty: :on_duty },
    Period { span: between(1456, 1500), duty: :off_duty_paid },
  ]
}
