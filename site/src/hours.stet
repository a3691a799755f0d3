// A dish's time, and the times that can be chosen on its timeline: any whole hour, and its end.

// Each step of a dish stands for a minute, since a real one takes days.
pub type Minute = Size

pub fn label(minute: Minute) -> Text { "Day {day_and_hour(minute)}" }

pub fn day_and_hour(minute: Minute) -> Text { "{minute / 60 / 24 + 1}, hour {minute / 60 % 24}" }

spec fn can_choose(minute: Int, end: Minute) -> Bool {
  0 <= minute <= end and (minute % 60 == 0 or minute == end)
}

pub fn nearest(minute: Minute, end: Minute) -> Minute {
  require minute <= end
  claim can_choose(result, end)
  claim every other: Minute {
    not can_choose(other, end) or (result - minute).abs() <= (other - minute).abs()
  }

  (earlier, later) = (minute - minute % 60, after(minute, end))
  if minute - earlier < later - minute { earlier } else { later }
}

pub fn before(minute: Minute) -> Minute {
  claim result % 60 == 0 and if minute == 0 { result == 0 } else { 1 <= minute - result <= 60 }

  max(minute - 1, 0) / 60 * 60
}

pub fn after(minute: Minute, end: Minute) -> Minute {
  claim can_choose(result, end) and (result > minute or result == end)
  claim every other: Minute { not (can_choose(other, end) and minute < other < result) }

  min((minute / 60 + 1) * 60, end)
}

expect label(0) == "Day 1, hour 0" and label(8000) == "Day 6, hour 13"
expect [29, 30, 124, 125].map(minute => nearest(minute, 130)) == [0, 60, 120, 130]
