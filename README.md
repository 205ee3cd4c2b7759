# Twelve Nights of Starlight

A puzzle about finding planets. You have a telescope for twelve of the 36 nights from December 1 to
January 5, and a star whose light dips for an hour whenever a planet crosses it.

1. **Book a night** in the calendar, which shows the forecast and where the orbits that are still
   standing would cross.
2. **Compare the dips** with each planet's known depth, to see whose they are.
3. **Fold the record** over trial periods until a planet's dips line up. The page says which hour
   crosses an orbit off, and a map shows what's left of the 2,508.
4. **Announce** the hour of every planet's next crossing. You get one try.

There are 999 stars in each of four constellations: with one planet, two, three, or two so alike
that some dips fit either. An address such as `?star=orion-4` gives everyone the same planets and
weather. The browser keeps your bookings and announcements, but not your trial orbits.

It's written in Stet, whose pages are experimental, and has only been tried in Chromium.

    stet run --watch                 # serves it at http://127.0.0.1:8080
    stet prove --thorough            # proves the claims
    stet test --thorough --scripts   # runs the tests, some of them in Chromium
    stet release                     # writes the site to site/dist

## The rules, and what's proved

These are proved for any planets, clouds and noise that the types allow:

- **Periods and starts are whole hours,** and an orbit's next crossing is the first that hasn't
  begun.
- **Bookings only move forward.** A night can be booked exactly when it's later than every night
  booked so far, fewer than twelve are booked, and nothing has been announced.
- **An orbit is crossed off only when it contradicts an observed hour.** Every hour in the record is
  from a booked night, an orbit stands unless one of them counts against it, and none ever counts
  against the real orbit, even when planets overlap or their depths are alike.
- **A clouded hour counts against no orbit.**
- **You win exactly when every announced hour is that planet's next crossing.** An hour that has
  passed is refused, and so is a second announcement.
- A move on one star leaves the logbook's other stars as they were.

These are only tested:

- That the record leaves no watched hour out, and that a clear hour does cross off the orbits that
  it should. Both are compared with a plain model on generated skies.
- That each of the 3,996 stars can be pinned down in six to ten nights, by a robot that sees only
  what a player does.
- That a saved season comes back as it was, after a reload or in a second tab.
- All that the page shows: the counts, the charts, the advice and the forms.

## Where the brief was silent

- A night runs from 18:00 to 06:00. Time stops at the dawn after your latest night, and "next"
  counts from there, so the crossing to announce may be by day, or at that very hour.
- All the planets are announced together, at any point, and that ends the season. A lucky guess wins.
- Each planet's depth is known from the start. A reading is off by at most 0.12%, and planets that
  cross together add up. A dip that fits either of two planets is held against neither, and the page
  doesn't reason from one planet's orbit to another's. That's left to you.
- Trial periods run from 16 to 72 hours. Real ones are at least 26, so the shortest are decoys.
- A saved game is just a star's name and its moves. Changing how stars are drawn, or how the robot
  plays, changes the skies under those games.

## The code

The rules are in site/src, in files with no vars or views. Start with orbits, sky, evidence and
season. game.stet and desk.stet hold the page's state, and site/src/views draws it.

The page uses Stet's look, icons, dialog, tabs, toasts, tooltips and data_table. It leaves out
zoomable, since the orbit map is always seen whole and a click snaps to the nearest dot. It leaves
out range_slider, since each slider has one thumb, and list_keys and shortcuts, since the calendar's
radio buttons and the sliders bring their own keys.
