// The days that History covers.
import time
import ./kept { Kept }

// Both days are included. They're day numbers, since the days before may be off the calendar.
pub data Period { first: Int, last: Int } where first <= last

// Returns none if the dates are reversed.
pub fn Period.of(from: time.Date, to: time.Date) -> Period? {
  (first, last) = (Int(from.day_number()), Int(to.day_number()))
  if first <= last { Period { first, last } } else { none }
}

// The seven days that end on the latest shift's date.
pub fn last_week(all: [Kept]) -> (time.Date, time.Date)? {
  latest = try all.map(it => it.date).max()
  (latest.plus_days(-6) else latest.with_day(1), latest)
}

// As many days, ending on the day before the first of these.
pub fn Period.before(self) -> Period {
  claim result.last == @first - 1 and result.last - result.first == @last - @first

  Period { first: @first - @days(), last: @first - 1 }
}

pub fn Period.days(self) -> Int { @last - @first + 1 }

// The shifts that are dated in these days, oldest first.
pub fn Period.shifts(self, all: [Kept]) -> List<Kept> {
  claim is_permutation(result, all.filter(it => @first <= it.date.day_number() <= @last))
  claim every i in 1..result.size { result[i - 1].begins() <= result[i].begins() }

  all.filter(it => @first <= it.date.day_number() <= @last).sorted_by(it => it.begins())
}
