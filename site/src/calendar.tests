import time

// A player announces an hour by its name, and the page's model shares these functions with it.
test "every hour is named as a real calendar has it" {
  first_dusk = time.parse("2026-12-01T18:00:00Z") else panic("it's a moment")
  for hour in 0..season_hours + 7 * 24 {
    moment = first_dusk + 1h * hour
    date = time.date(moment)
    day = "{if date.month == 12 { "Dec" } else { "Jan" }} {date.day}"
    expect hour_name(hour) == "{day}, {"{moment}"[11..16]}"
    if hour % 24 == 0 and hour < season_hours { expect night_name(hour / 24) == day }
  }
}
