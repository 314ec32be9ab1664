// When and where the family will meet, as for an outdooring.
import calls
import time
import tzdata
import zone { LocalTime }

pub type Venue = Text
  where not it.is_blank() and it.char_count() <= 200, "Say where it is, in up to 200 characters."

// The day and the time are as the clocks show them at the venue, which is in `zone_name`.
pub data Gathering {
  venue: Venue,
  day: time.Date,
  time: time.TimeOfDay,
  zone_name: Text = "Africa/Accra",
}

pub type Answer = coming | from_afar | not_coming

// This is none if there's no such zone, or if its clocks skip that time.
pub fn Gathering.starts_at(self) -> Moment? {
  clocks = try tzdata.load(@zone_name)
  match clocks.to_moment(LocalTime { date: @day, time: @time }) {
    :unique(at) | :ambiguous(at, _) => at
    :skipped(_, _) => none
  }
}

pub fn Gathering.check_is_ahead(self, now: Moment) {
  start = @starts_at() else fail calls.invalid("There's no such time in that time zone.")
  if start <= now {
    fail calls.invalid("The gathering's date and time have already passed.")
  }
}

// The zones that are named for a city, such as Europe/London.
pub fn zone_names() -> List<Text> {
  regions: [Str] = [
    "Africa", "America", "Asia", "Atlantic", "Australia", "Europe", "Indian", "Pacific",
  ]
  tzdata.names().filter(name => regions.has(name.cut('/').0))
}
