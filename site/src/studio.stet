// What the person has chosen, and what the page tells them about their dish.
import ./patterns { Pattern }

// `steps` is how many the dish takes in a sixtieth of a second.
pub table Pace | title: Str | steps: Int {
  paused       | "Pause"    | 0
  slow         | "Slow"     | 1
  steady       | "Steady"   | 4
  fast         | "Fast"     | 12
}

pub var pattern = Pattern.agate
pub var pace = Pace.steady
pub var hours = 0

// Each dish has the next number, which is also its seed.
pub var dish_number: Size = 0

pub fn begin(chosen: Pattern) {
  @pattern = chosen
  @dish_number += 1
}

pub fn set_pace(chosen: Pace) { @pace = chosen }

pub fn set_hours(passed: Int) { @hours = passed }
