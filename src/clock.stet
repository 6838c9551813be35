// Time as the nodes see it: whole minutes since the first day began.

pub const minutes_per_day = 24 * 60

pub type Minute = Int where it >= 0
pub type TimeOfDay = Int where 0 <= it < minutes_per_day

// The first day is day 1.
pub fn day_of(now: Minute) -> Int {
  claim (result - 1) * 1440 <= now < result * 1440

  now / minutes_per_day + 1
}

pub fn time_of_day(now: Minute) -> TimeOfDay {
  claim (day_of(now) - 1) * 1440 + result == now

  now % minutes_per_day
}

pub fn next_midnight(now: Minute) -> Minute { day_of(now) * minutes_per_day }

expect day_of(0) == 1 and day_of(1439) == 1 and day_of(1440) == 2
expect next_midnight(0) == 1440 and next_midnight(1440) == 2880
