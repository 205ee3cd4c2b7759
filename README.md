# Twelve Nights of Starlight

A puzzle about finding planets. You have a telescope for twelve of the 36 nights from December 1 to
January 5, and a star whose light dips for an hour whenever a planet crosses it.

1. **Book a night** in the calendar, which shows the forecast and where the orbits that are still
   standing would cross.
2. **Compare the dips** with each planet's known depth, to see whose they are.
3. **Fold the record** over trial periods until a planet's dips line up. The page says which hour
   crosses an orbit off, and a map shows what's left of the 2,508.
4. **Announce** the hour of every planet's next crossing. You get one try.

There are 999 stars in each of four constellations: with one planet, two, three, or two so alike
that some dips fit either. An address such as `?star=orion-4` gives everyone the same planets and
weather, whatever its capitals, and with a space or a hyphen. One that names no star is replaced by
that of the listed star you played last. If it had a name that isn't in the catalog, a notice says
so until you dismiss it, change star or reload. The browser keeps your trial orbits, bookings and
announcements, and the page warns you while it can't keep a move, a label or a shortlist.

It's written in Stet, whose pages are experimental, and has only been tried in Chromium.

    stet run --watch                 # serves it at http://127.0.0.1:8080
    stet prove --thorough            # proves the claims
    stet test --thorough --scripts   # runs the tests, some of them in Chromium
    stet release                     # writes the site to site/dist

## Removing a star from your logbook

In "Other stars", each row under "Your logbook" has a "Remove" button, except that of the star
you're at. It asks first, and "Keep it" or Escape keeps the star. "Choose a star" stays open.

- **The star goes off the list,** whether it's under way or finished, assisted or by hand. The other
  rows keep their order. It stays off after a reload, and goes at once from any other tab's list.
- **Its season is kept,** with its way, labels, shortlists and trials. A link opens it as you left
  it, and it isn't offered as a new star.
- **"Put back in my logbook" is on a removed star's own page,** whether it's finished or under way.
  It asks nothing, and lists the star in its place by when you last played it. It's no move, but you
  get the warning about moves if it can't be saved, as you do for a removal.
- **Your next move at it lists it again too,** at the top and with all its nights. A move is a
  booking, an announcement or asking for help.
- **An address that names no star** opens the listed star that you played last, or Taurus 26 if none
  is listed.

These must always hold:

- Nothing leaves the list unless you confirm it.
- Removing a star changes no other star's row, season, labels, shortlists or trials.
- Removing a star gives back no night, announcement or choice of way.
- Putting a star back changes no season, and no other row.
- Every logbook that was saved before stars could be removed opens with all its stars listed.

## Working a star out by hand

Until a star's first move, a switch offers "Assisted", which is the game above, or "By hand", which
a link can choose with `&by=hand`. A played star keeps its way, whatever the link says. By hand:

- **You label the dips,** each with one or more planets, in "Compare the dips". They come unnamed
  and uncoloured, wrong labels are accepted, and every chart follows your labels. The list writes
  each as "Night of Dec 18, 03:00", since that hour's calendar date is Dec 19.
- **The page doesn't search.** It shows no standing orbits, or anything drawn from them. The gap is
  between the planet's last two labelled dips, and a trial with only a period runs through the
  latest, or else starts at 0.
- **A trial gets the first verdict that applies,** with the earliest hour against it. It's "Crossed
  off" if it crosses in a clear hour with no dip. It "Doesn't fit your labels" if it misses a dip
  that's labelled with its planet, or crosses at one that's labelled only with others. Otherwise it
  "Fits so far".
- **You keep a shortlist** of up to twelve different orbits for each planet, from trials that aren't
  crossed off. Each stays until you drop it. The map shows them all, and the calendar counts those
  that fit.
- **The form** is filled in from your trial if it fits, or else from the only kept orbit that fits.
- **Labels and shortlists are saved as you change them,** and are no moves. While a star has one
  that isn't saved, a warning at the foot of the window says so. Once there's room, your next move,
  label or shortlist change at that star saves them all. An announcement saves them first, since no
  label is saved after it: one that's unsaved then stays so, with its warning.
- **"Ask for help"** makes the season assisted for good, once you confirm. It's a move that costs no
  night, and isn't offered after the announcement.
- **Winning and the score go by the record,** and never by your labels. If you never asked for help,
  a win is "Discovered by hand", and the verdict says how many dips you labelled with exactly the
  planets that crossed. Labels are fixed once you announce, and after the verdict the page shows
  everything.

These must always hold:

- Until you announce or ask for help, nothing in a by-hand season tells you whose a dip is, or
  searches the orbits for you. No reload, link or second tab gets you help and leaves the season by
  hand.
- No label ever crosses an orbit off, and the real orbit is never crossed off.
- A label or shortlist that fails to save is never shown without a warning.
- Every star keeps its sky, and every logbook that was saved before there was a choice opens with
  the same seasons, assisted.

## High contrast

With forced colours, the charts are drawn on the theme's background and in its ink, and the planets
keep their hues, in darker shades on a light theme. In the calendar, an hour with no crossing is
then a thin line, so that the dips stand out. The observatory is a picture, and keeps its night sky.

## What the owner has decided

- **A lucky guess wins, but doesn't beat the robot.** That takes a win in fewer nights than the
  robot's, with every announced hour "Certain" in the form. A win with any gamble in it ends "Your
  gamble paid off", however many nights it took, and the logbook still says "Discovered". This goes
  for seasons that were saved earlier too.
- **A reload keeps the trial orbits,** for each planet of each star. A trial with only a period goes
  on following its best start, and an untouched fold stays untouched. If two tabs try orbits for one
  planet, the later is kept. A trial is no move: it doesn't list a star in the logbook, or change
  which was played last. One that can't be saved or read costs only itself, and gets no warning.
- **Removing a star never erases its season,** so a star can't be started afresh.
- **A crossing at the very hour of the announcement is the next one.**
- **The page doesn't reveal that real periods are at least 26 hours,** and doesn't reason from one
  planet to another by itself.
- **"You labelled 0 of 2 dips rightly." is said** even if you labelled nothing.
- **Hand edits and a second browser can cheat,** as "Where the proofs stop" says.

## Limits

The owner has decided that these stay as they are.

- **Rolling the site back loses what the older release doesn't know.** One from before "Remove"
  lists every star, and one from before "By hand" also shows every season assisted, and a win as
  plain "Discovered". Your next move then saves the logbook that way for good. A tab that's only
  been left open on an older release warns that it can't save.
- **A browser that's killed can lose its last minute of saves,** with no warning.
- **Two tabs that save at one instant can lose one of the two saves,** with no warning. That takes
  saves within a few milliseconds of each other.
- **A verdict is given even if the announcement couldn't be saved.** So if storage is full, you can
  announce, see the answer, and reload to find the season still open, and by hand if it was.
- **Help is held back for as long as storage is blocked,** since it's only shown once it's saved.
- **A tab that's open when the site's data is cleared** starts its season afresh, but goes on
  showing the labels, shortlists and trials that it had, with no warning, until it's reloaded.

## The rules, and what's proved

These are proved of the game's rules, for any planets, clouds and noise. That the page follows the
rules, and that the browser keeps what's saved, is only tested. An orbit is "standing" if an
assisted season wouldn't have crossed it off.

### In every season

- **Periods and starts are whole hours,** and an orbit's next crossing is the first that hasn't
  begun.
- **Bookings only move forward.** A night can be booked exactly when it's later than every night
  booked so far, fewer than twelve are booked, and nothing has been announced.
- **The record is just what was watched.** It has each hour of the booked nights so far, once and in
  order. A clear hour reads the depths of the planets that cross in it, to within 0.12%, and is
  listed as a dip exactly when one does.
- **The real orbit is never crossed off,** even when planets overlap or their depths are alike.
- **A clouded hour counts against no orbit.**
- **A clear hour with no dip crosses off every orbit that crosses in it.**
- **You win exactly when every announced hour is that planet's next crossing.** An hour that has
  passed is refused, and so is a second announcement.
- **You beat the robot exactly when** you win in fewer nights than it took, and every standing orbit
  agrees with your announcement. You'd then have won under any sky that read the same. A win is
  scored as a gamble exactly when some standing orbit disagrees, even one that your labels rule out.
  The robot's count of nights is only tested.
- **A season keeps its sky secret until you announce.** What it tells the page depends only on your
  moves, the planets' depths, the forecasts and the hours watched so far.
- **A gap between dips offers every period that divides it,** from 16 to 72 hours.
- **Every star in the catalog** has its constellation's depths, and periods of at least 26 hours.

### Assisted

- **An orbit is crossed off exactly when it contradicts an observed hour,** which is one that
  couldn't have read as it did with the planet on that orbit, whatever the other planets were doing.
  In Taurus, Auriga and Orion, that's any clear hour in which it differs from the real orbit.
- **The counts behind the hints are exact.** They count the standing orbits that cross on a night,
  or next cross at an hour. The real orbit is among those, so "will cross", "won't cross", "Certain"
  and "Hopeless" can be relied on.
- **A sure dip is a real crossing** of that planet.
- **A trial period opens on a standing start,** if it has one.

### By hand

- **A trial gets the first verdict that applies,** with the earliest hour against it. Only a clear
  hour with no dip crosses it off, and never a label.
- **The rules can't tell whose a dip is.** A dip is put down to just the planets on its label, and
  no verdict or mark in the fold or the calendar depends on how deep it is.
- **The calendar counts just the kept orbits that fit.** The real one may not be among them.
- **A shortlist has at most twelve orbits, all different.** It takes an orbit exactly when there's
  room, and the orbit is new and wasn't judged to be crossed off. Dropping one removes no other.
- **A label is counted right exactly when it names just the planets that crossed,** and the total is
  all the dips that were seen.
- **No label is saved without a check that you haven't announced.** That the check gives the right
  answer is only tested.

### The logbook

- **It keeps your moves.** It accepts just the moves that the rules allow, gives back a season with
  those moves in order, and leaves the other stars as they were. It reads back from its saved text
  unchanged. If that text has been edited, any move that breaks the rules is passed over.
- **A move puts its star at the top of the list,** even one that was removed, and takes no other
  off.
- **Removing a star takes just its row off the list,** and leaves the other rows as they were, in
  order. Every star keeps its moves, and stays assisted or by hand.
- **Putting a star back lists it, and changes nothing else in the logbook.** Every star keeps its
  moves, its way, its result and its place in the order of play, and no other row changes.
- **A star's first move settles whether it's assisted or by hand,** and no booking or announcement
  changes that. Help is granted exactly to a by-hand season that hasn't been announced, and leaves
  it assisted for good, with the same nights.
- **"Remove" and "Ask for help" act only after you've said yes to a question.** That they act on the
  star that it named is only tested.
- **Only a move, a removal or putting back writes to the logbook.** Saving a trial, a label or a
  shortlist never does. That removing and putting back leave those three alone is only tested.

### Where the proofs stop

- **No claim covers the page's state or its views,** but for where and when they save. It's only
  tested that they ask about the right star, planet and hour, use the by-hand rules in a by-hand
  season, and put each answer into the right words and marks.
- **The secret is proved of a season, and not of the screen.** While Season's `sky` field stays
  private, the `only` lines in package.stet hold the views to the questions that secret.stet covers,
  and stop them from looking up a star's sky, making a move on a copy or writing to the browser's
  storage. But game.stet holds the sky, and nothing proves that it passes none of it on. That it
  holds back the rest of a night that's playing out is only tested.
- **Nothing stops a cheat.** A sky follows from its star's name, so a second browser gets another
  twelve nights, and so do moves that were never saved. The logbook's table takes a hand-edited
  entry's nights and result on trust, though the season that it opens doesn't.
- **Most claims don't rule out a panic.** Replaying a logbook, finding the standing orbits and
  judging a win are proved never to panic. Elsewhere, an index or a range that isn't proved is
  checked as the page runs, and so are the ranges in whatever is saved, and in an address.

### What's only tested

- That each of the 3,996 stars can be pinned down in six to ten nights, by a robot that may ask a
  season only what the page may. A star redraws its sky until the robot manages that, which isn't
  proved to end, so a test plays every one.
- That every star keeps the planets, weather, noise and robot's nights that it was published with,
  both as native code and as JavaScript, and that the weather keeps to its forecast.
- That the browser keeps the logbook through a reload, and that a second tab can't undo it, but for
  the limits above.
- That a warning is up exactly while a tab has moves that aren't saved, or a removal or a star put
  back. If another tab saves the logbook meanwhile, this one plays on by itself but can't save, and
  its warning changes at once to say that it has to be reloaded. A tab that's left open across a
  deploy says the same at its next move, if the new release has saved what this one can't read.
- That a saved entry or move that can't be read costs no other, and that the page says so if it can
  read none of the logbook.
- That trials, labels and shortlists outlast a reload, that the later of two tabs' is kept, and that
  one that can't be saved or read costs no other. They share the browser's 5 MB with the logbook. A
  trial for every planet in the catalog would take under a fifth of it, and a star's labels and
  shortlists take at most about 2 KB.
- That the warning about labels is up exactly while a reload would change one of the star's labels
  or shortlists, and that the next move or change with room saves them.
- That no reload, link or second tab gets help for a season that's saved as by hand, and that a
  logbook from before there was a choice opens assisted.
- That a removal outlasts a reload and reaches other tabs, that an address with no star opens the
  right one after it, and that a logbook from before there was "Remove" lists all its stars.
- That just a removed star's page has "Put back in my logbook", and that what it does outlasts a
  reload and reaches other tabs.
- That a star can be worked out by hand, removed or put back with the keyboard alone.
- That a link opens its star or says that there's none, and that Back, Forward and a reload show the
  star that was there.
- That what's playing out at one star never changes what another shows, and that no words give away
  a result before the finale does.
- That a small screen shows a night's whole light curve and cuts off no tab, button, label or row of
  the logbook, and that each mark for a watched hour is in its chart's key. That the curve's line
  keeps clear of the depths.
- That the logbook's headings, rows and the focus ring of "Remove" are whole without scrolling
  sideways, from 390 wide with a font of up to 24 px, and from 360 wide with one of up to 20 px.
- That with forced colours, light or dark, each mark has a contrast of at least 3 and each word of
  4.5, and each swatch has its mark's colours. That's on ten screens, in Chromium's two emulated
  themes, and goes by the styles and not by the pixels.
- All that the page shows, including each hour's name and which planet a dip is put down to.
  model.tests plays 16 games against a plain model, and compares the counts, the map, the hints, the
  scene and the verdict at each hour of a night. It plays 8 more by hand, with some labels wrong.
  secrecy.tests checks that two stars look the same until their readings differ, and by hand, that
  they then differ only in a depth. The charts, the advice and the forms have worked examples.

## Where the brief was silent

- A night runs from 18:00 to 06:00. Time stops at the dawn after your latest night, and "next"
  counts from there, so the crossing to announce may be by day.
- All the planets are announced together, at any point, and that ends the season.
- The notice of an unknown star cuts a name short after 40 characters.
- Where the page is in one column, as on a phone, Watch scrolls the light curve into view, and
  "Compare the dips" is between the calendar and the fold.
- A trial, a label or a shortlist that's saved in one tab shows at once in any other that's at the
  same star. It takes the place of one that the other tab couldn't save, since it's the later.
- Until the first move, the switch is kept in the address. A new star from "Other stars" opens
  assisted, and "Copy a link" doesn't choose a way.
- Help is held back, with a warning, for as long as a reload would find the season by hand, as when
  storage is full. It can be asked for before any night, and is then the star's first move.
- By hand, planets that cross together get a band once a label names them together. An untouched
  fold is no trial, so it doesn't fill in the form. The finale stays by hand until its verdict.
- By hand, "Compare the dips" is between the calendar and the fold on any screen.
- Once you remove a star, the focus goes to the row below it, or else the one above. A tab that's at
  a star which another removes plays on. Back or Forward answers the question with "Keep it".
- While a star's finale plays, the logbook in that tab lists it as "Announced".
- Assisted, the announcement's form is filled in from the orbit in each planet's fold, if you tried
  it and it stands, or if it's the only one left.
- Each planet's depth is known from the start. A reading is off by at most 0.12%, and planets that
  cross together add up. A dip that fits either of two planets is held against neither.
- Trial periods run from 16 to 72 hours. Real ones are at least 26, so the shortest are decoys.
- A saved game is just a star's name and its moves. Changing how stars are drawn, or how the robot
  plays, changes the skies under those games and under shared links, so a test refuses it.

## The code

The rules are in site/src, in files with no vars or views. Start with orbits, sky, evidence and
season, whose part secret.stet proves that the sky stays hidden. by_hand and shortlist have the
rules for working by hand. game, desk, trials, labels and shortlists hold the page's state, the last
three in a jotter, and site/src/views draws it.

The page uses Stet's look, icons, dialog, tabs, toasts, tooltips and data_table. It leaves out
zoomable, since the orbit map is always seen whole and a click snaps to the nearest dot. It leaves
out range_slider, since each slider has one thumb, and list_keys and shortcuts, since the calendar's
radio buttons and the sliders bring their own keys. The notice of an unknown star isn't a toast,
since it has to go when the star changes, and only a toast with a second button can be taken down.
A label is two or three buttons and not a MultiSelect, since there's nothing to type or search. The
labels and the shortlist are lists and not data tables, since they flow into columns, and their rows
are controls with nothing to filter. On a phone the logbook stays a table, with narrower columns,
or two lines to a row if the text is large, since only two of data_table's cards would be in view at
a time.

A page test can't force colours or change the browser's font size, so the two scripts in test/ that
check those drive Chromium from node.
