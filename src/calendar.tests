fn phase_after(elapsed: Duration) -> Phase {
  starts = Moment.from_seconds(1_800_000_000)
  Schedule { starts, day_seconds: 86_400 }.phase_at(starts + elapsed)
}

test phase_after {
  -1us       => :upcoming
  0s         => :running(1)
  24h - 1us  => :running(1)
  24h        => :running(2)
  720h - 1us => :running(30)
  720h       => :over
  9_000_000h => :over
}

test "a day begins when the schedule says that it does" (day_seconds: DaySeconds, day: Day) {
  schedule = Schedule { starts: Moment.epoch(), day_seconds }
  expect schedule.phase_at(schedule.start_of(day)) == :running(day)
  expect schedule.phase_at(schedule.start_of(day) - 1us) != :running(day)
  expect schedule.phase_at(schedule.ends()) == :over
}
