// Helpers that several modules' tests share.
import time
import ./clock { Zone }

// Reads a time such as "2027-03-28 01:30", as minutes on whichever clock the caller means.
pub fn at(text: Str) -> Int {
  moment = time.parse("{text.replace(" ", "T")}:00Z") else panic("not a time: {text}")
  moment.seconds() / 60
}

pub fn london() -> Zone {
  var zone = Zone.new("London", 0)
  _ = zone.add_change(at("2027-03-28 01:00"), 60)
  _ = zone.add_change(at("2027-10-31 02:00"), 0)
  zone
}

pub fn dates(first: Str, last: Str) -> List<time.Date> { date(first).through(date(last)) }

pub fn date(text: Str) -> time.Date { time.Date.parse(text) else panic("not a date: {text}") }
