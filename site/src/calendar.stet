// The season's nights and hours. Time is a count of whole hours from dusk on December 1, and a
// night is known by its place in the season, from 0.

pub const season_nights = 36
pub const dark_hours = 12
pub const season_hours = season_nights * 24

const dusk_oclock = 18
const december_days = 31

pub type Night = Int where 0 <= it < season_nights

// An announced crossing can fall a few days after the season's last night.
pub type Hour = Int where 0 <= it < season_hours + 7 * 24

pub fn dusk(night: Night) -> Hour { night * 24 }

// The first hour that's too light to watch.
pub fn dawn(night: Night) -> Hour { night * 24 + dark_hours }

// A night is the twelve hours from 18:00, and the next begins a day later.
pub proof fn night_is_twelve_hours(night: Night, hour: Hour) {
  claim (dusk(night) <= hour < dawn(night)) == (hour / 24 == night and hour % 24 < 12)
}

// The night that began at the last dusk before this hour.
pub fn night_of(hour: Hour) -> Int { hour / 24 }

// A night goes by the date of its evening.
pub fn night_name(night: Night) -> Text { date_name(night) }

pub fn oclock(hour: Hour) -> Text { "{((hour + dusk_oclock) % 24).zero_pad(2)}:00" }

pub fn hour_name(hour: Hour) -> Text { "{date_name((hour + dusk_oclock) / 24)}, {oclock(hour)}" }

// A watched hour is named by its night, since the small hours have the next day's date.
pub fn watched_hour_name(hour: Hour) -> Text {
  "{oclock(hour)} on the night of {date_name(night_of(hour))}"
}

pub data Date { month: Text, day: Int }

pub fn date_of(days: Int) -> Date {
  if days < december_days { return Date { month: "Dec", day: days + 1 } }
  Date { month: "Jan", day: days - december_days + 1 }
}

fn date_name(days: Int) -> Text {
  date = date_of(days)
  "{date.month} {date.day}"
}

expect night_name(0) == "Dec 1" and night_name(30) == "Dec 31" and night_name(35) == "Jan 5"
expect hour_name(dusk(0)) == "Dec 1, 18:00" and hour_name(dawn(0)) == "Dec 2, 06:00"
expect hour_name(dusk(30) + 5) == "Dec 31, 23:00" and hour_name(dusk(30) + 6) == "Jan 1, 00:00"
