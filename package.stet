stet 56 sha384:658c0ceddce032c2ec93ad0d6c2df790ca35b82e3f3ce2910de0543e517042ed50e513aa28f6096ac7d51be6bb79e9c1

// The sites that the page may load from or send to. It checks each address against this as it runs (stet doc NEEDS, Pages).
limits site
  may connect to self

  // The sky is the game's secret. Only game.stet may draw a star's sky, and play on it. These name
  // whole files, so that a function that's added to one is kept from the views too.
  only site/src/game may use site/src/stars.stet except Star.title, Star.code, Star.from_code
  only site/src/address may use site/src/stars.Star.from_code
  only site/src/game, site/src/saving may use site/src/logbook.stet except Logbook.unplayed_star, Entry.nights_used, Entry.is_over

  // A second way to the saved logbook could take a move back. A jotter is proved not to write it.
  only site/src/jotter, site/src/saving may use Storage
  only site/src/game may use site/src/saving.stet except logbook, listed, trouble
  only site/src/handiwork, site/src/trials may use site/src/jotter.stet

  // A view could otherwise look ahead, by making a move on a copy of the season, by asking the
  // robot, or by asking for hours that haven't been shown yet.
  only site/src/stars may use site/src/robot.stet
  only site/src/logbook, site/src/stars may use site/src/season.Season.new
  only site/src/logbook, site/src/robot may use site/src/season.Season.book
  only site/src/logbook may use site/src/season.Season.announce
  only site/src/analysis, site/src/game may use site/src/score.stet
  only site/src/playback, site/src/robot, site/src/score may use site/src/season.Season.record
  only site/src/analysis, site/src/score may use site/src/season.Season.notebook

  // Nor may it make a move that isn't played out, or skip to the end of one that is.
  only site/src/moves may use site/src/game.play, site/src/game.ask_for_help
  only site/src/moves may use site/src/playback.show, site/src/playback.cut_short
  only site/src/moves may use site/src/vigil.begin, site/src/vigil.cut_short

  // By hand, a view gets the player's dips and worksheets, and mustn't work out the real ones.
  only site/src/analysis may use site/src/dips.dips_in
  only site/src/dips may use site/src/evidence.explanations
  only site/src/robot, site/src/season may use site/src/evidence.sign_of, site/src/evidence.clue_from, site/src/evidence.standing

  // Before you add a question to this list, prove in secret.stet that it gives nothing away.
  only site/src/season may use site/src/season.stet except Season.new, Season.book, Season.announce, Season.record, Season.notebook, Season.depths, Season.planet_count, Season.forecast, Season.can_book, Season.now, Season.nights_left, Season.is_over, Season.is_won, Season.outcomes, Outcome.is_right

ui site/
