// When a hunt runs. The game counts in whole days, since the vans call once a day.

pub const last_day = 30

pub type Day = Int where 1 <= it <= last_day
pub type Phase = upcoming | running(Day) | over

pub fn Phase.is_before(self, other: Phase) -> Bool {
  claim result == match (self, other) {
    (:running(day), :running(other_day)) => day < other_day
    else => self != other and (self is :upcoming or other is :over)
  }

  @position() < other.position()
}

// Nothing has arrived before the first day, and nothing that arrives after the last counts.
pub fn Phase.nearest_day(self) -> Day {
  match self {
    :upcoming => 1
    :running(day) => day
    :over => last_day
  }
}

fn Phase.position(self) -> Int {
  match self {
    :upcoming => 0
    :running(day) => day
    :over => last_day + 1
  }
}

// A hunt's day is a real one, unless the organizer shortens it for a rehearsal.
pub type DaySeconds = Int where 1 <= it <= 86_400

pub data Schedule { starts: Moment, day_seconds: DaySeconds }

// When the vans call on that day. A loan may be due after the hunt's last day.
pub fn Schedule.start_of(self, day: Int) -> Moment {
  @starts + Duration.from_seconds(@day_seconds) * (day - 1)
}

pub fn Schedule.ends(self) -> Moment { @start_of(last_day + 1) }

pub fn Schedule.phase_at(self, now: Moment) -> Phase {
  spec elapsed = now.micros() - @starts.micros()
  spec day_length = @day_seconds * 1_000_000
  claim match result {
    :upcoming => elapsed < 0
    :running(day) => (day - 1) * day_length <= elapsed < day * day_length
    :over => elapsed >= 30 * day_length
  }

  if now < @starts { return :upcoming }
  day = Day.of((now - @starts).seconds() / @day_seconds + 1) else return :over
  :running(day)
}
