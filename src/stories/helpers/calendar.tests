// Dates on the simulated machine's clock.
import time
import server/scenarios { day, move_clock }

// Returns the date in UTC, some days from now.
pub fn date_in(days: Int) -> Text { "{time.date(Clock.now() + days * day)}" }

pub fn move_to_midnight() {
  move_clock(Duration.from_seconds(86_400 - Clock.now().seconds() % 86_400))
}
