// The sky is the game's secret. This proves that a season gives none of it away before the
// announcement, by comparing two seasons that a player should have no way to tell apart.
part of season

// The same nights have been booked under two skies, whose depths and forecasts match, and whose
// readings have matched in each hour that's been shown. Their orbits and other hours may differ.
pub spec fn look_alike(one: Season, other: Season, shown_until: Hour) -> Bool {
  one.nights == other.nights
    and one.announced is none
    and other.announced is none
    and one.sky.depths() == other.sky.depths()
    and one.sky.forecasts == other.sky.forecasts
    and every hour in 0..shown_until {
      if one.has_watched(hour) { one.sky.observe(hour) == other.sky.observe(hour) }
    }
}

// These are all the questions that package.stet lets the page and the robot ask of a season.
pub proof fn answers_keep_the_secret(one: Season, other: Season, shown_until: Hour) {
  require look_alike(one, other, shown_until)
  claim one.depths() == other.depths() and one.planet_count() == other.planet_count()
  claim one.now() == other.now() and one.nights_left() == other.nights_left()
  claim one.is_over() == other.is_over() and one.is_won() == other.is_won()
  claim one.outcomes() == other.outcomes()
  claim every night: Night {
    one.forecast(night) == other.forecast(night) and one.can_book(night) == other.can_book(night)
  }

  claim one.record(shown_until) == other.record(shown_until)
  claim every planet in 0..one.planet_count() {
    one.notebook(planet, shown_until) == other.notebook(planet, shown_until)
  }
}
