// The tests that run the whole command are in end_to_end/.
import ./samples { date }

test "a day ends at midnight in Kenya" {
  midnight = date("2026-12-10").start_of_day() + 21h
  expect last_day(none, midnight - 1s) == date("2026-12-09")
  expect last_day(none, midnight) == date("2026-12-10")
}
