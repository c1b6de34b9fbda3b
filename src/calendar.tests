// Moving a scene's clock. A scene starts on March 1, 2027, just after 9:00 UTC.
import time
import server/scenarios { checkpoint, move_clock }

pub fn set_clock(to: Moment) { move_clock(Duration.from_ms(to.ms() - checkpoint().at)) }

// 9:00 UTC on a day of 2027, such as "03-31".
pub fn morning_of(day: Str) -> Moment {
  time.parse("2027-{day}T09:00:00Z") else panic("there's no such day")
}
