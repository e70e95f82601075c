import ../../share/samples { daily, day, figure, second_attempt_run }

fn pace_with(errors: Str) -> Pace? { pace_of(daily(errors), figure("1e-8")) }

test "the pace is that of the last three readings, and not of a fast start" {
  expect pace_with("1e-2 1e-3") == :days_left(5)
  expect pace_with("1e9 1e-3 5e-4 2e-4 1e-4") == :days_left(12)
  expect pace_with("1 4e-4 3.9e-4 3.88e-4 3.87e-4") == :creeping
}

test "coming down from a spike isn't taken for progress" {
  expect pace_with("1e-3 1e5 1 1e-2 1e-4") == :days_left(12)
}

test "days with no reading count too" {
  var readings = daily("1e-2 1e-3")
  readings[0].day = day(-4)
  expect pace_of(readings, figure("1e-8")) == :days_left(20)
  readings[0].day = day(0)
  expect pace_of(readings, figure("1e-8")) is none
}

test "there's no pace without a gain, or once the target is met" {
  expect pace_with(each("", "5", "5 6", "5 4 4 4 4", "5 1e-9")) is none
  expect pace_with("5 1e-8") == :days_left(1)
}

test "a new attempt has its own pace, and a continued one keeps what it had" {
  expect pace_with(second_attempt_run) == :days_left(4)
  expect pace_with("1e-7 new_attempt:10:1e-2 20:1e-3") == :days_left(5)
  expect pace_with("1e-2 continued:10:1e-3") == :days_left(5)
  expect pace_with(each("1e-2 new_attempt:10:1e-3", "1e-4 new_attempt:10:1e-2 20:2e-2 30:3e-2"))
    is none
}
