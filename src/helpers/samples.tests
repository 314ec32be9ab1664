// The news that the tests send.
import time
import ../gathering { Gathering, Venue }
import ../post { Words }

pub const birth = Words { headline: "A girl!", message: "Mother and baby are both well." }

// A scene begins on 2027-03-01, just after 09:00 UTC.
pub fn outdooring(day: Str, zone_name: Str = "Africa/Accra", at: Str = "05:30") -> Words {
  gathering = Gathering {
    venue: "The family house",
    day: time.Date.parse(day) else never,
    time: time.TimeOfDay.parse(at) else never,
    zone_name,
  }

  Words { ..birth, headline: "Outdooring on {day}", gathering }
}

pub fn today_at_noon() -> Words { outdooring("2027-03-01", at: "12:00") }

pub fn next_week() -> Words { outdooring("2027-03-08") }

pub fn at_venue(words: Words, venue: Venue) -> Words {
  gathering = words.gathering else return words
  Words { ..words, gathering: Gathering { ..gathering, venue } }
}

pub fn at_the_hall(words: Words) -> Words { at_venue(words, "The church hall") }

pub fn numbers(first: Int, last: Int) -> List<Text> {
  List.filled_by(last - first + 1, i => "{first + i}")
}
