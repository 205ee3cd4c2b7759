# Twelve Nights of Starlight

This is a puzzle about finding planets, which you play in a web page. A star's light dips for an
hour whenever a planet crosses it, and you have a telescope for twelve of the 36 nights from
December 1 to January 5. From the dips that you catch, and the clear hours that have none, you work
out each planet's orbit. You win by announcing when each planet will next cross.

## Starting it

The game is written in Stet, whose pages are experimental, and it has only been tried in Chromium.
Run this in the project's folder, and it serves the game at http://127.0.0.1:8080.

    stet run --watch

## Playing a star

Open http://127.0.0.1:8080/?star=taurus-26 in a browser that hasn't played it. This star has one
planet, called b, which dims it by 1.20%. An orbit is a period and a start, which is the hour of its
first crossing, counted from dusk on Dec 1. There are 2,508 possible orbits, and each is "standing"
until something that you see crosses it off.

1. **Watch a night.** Press "Watch Dec 1". The night plays out, and the page says "1 dip: b at
   21:00." It knows whose dip that is by its depth, as "Compare the dips" shows. Only 57 orbits are
   still standing.
2. **Catch a second dip.** Choose Dec 5 in the calendar, and press "Watch Dec 5". The nights that
   you skipped are gone. The page says "1 dip: b at 03:00. Cloud hid 2 hours."
3. **Fold the record.** The dips are 102 hours apart, which could be several orbits, so "Fold the
   record" offers "2 × 51 h", "3 × 34 h" and "6 × 17 h". Press "3 × 34 h" to try that period. The
   two dips line up in one column, and the page says "Still standing."
4. **Watch where the orbits disagree.** Choose Dec 6, and the calendar says "b crosses that night on
   1 of 3 orbits". Watch it. That orbit's hour is clear and has no dip, so "6 × 17 h" is struck out.
   Then watch Dec 8. This time cloud hides the hour that matters, so two orbits still stand.
5. **Announce.** Press "Announce…". The form has "Dec 10, 09:00" from the orbit that you tried, and
   says "Certain: every standing orbit agrees." Press "Send the announcement". You get one try.

Time then runs on to the crossing, and you get the verdict:

> Right on time. The discovery is yours.
>
> You watched 4 nights. The observatory's robot needs 10 to be sure of this star, so you beat it.

"Other stars" has stars with more planets, and "By hand" leaves the astronomy to you.

## What's proved, and what's only tested

The rules of the game are proved, for any planets, clouds and noise. They cover what can be booked,
what crosses an orbit off, who wins, and what each move does to the logbook. That the page follows
those rules, and that the browser keeps what's saved, is only tested. The sections below say which
is which for each rule, and end with any limits, which the owner has decided to leave as they are.

    stet prove --thorough            # proves the claims
    stet test --thorough --scripts   # runs the tests, some of them in Chromium

The tests play 16 assisted games against a plain model, and compare the counts, the map, the hints
and the scene at each hour of a night, and then the verdict. They play 8 more by hand, with some
labels wrong. They check that two stars look the same until their readings differ, and by hand, that
they then differ only in a depth. The charts, the advice, the forms and the game above have worked
examples.

The proofs stop in three places.

- **No claim covers the page's state or its views,** but for where and when they save. It's only
  tested that they ask about the right star, planet and hour, use the by-hand rules in a by-hand
  season, and put each answer into the right words and marks, including each hour's name.
- **The sky's secret is proved of a season, and not of the screen.** While Season's `sky` field
  stays private, the `only` lines in package.stet hold the views to the questions that secret.stet
  covers, and stop them from looking up a star's sky, making a move on a copy or writing to storage.
  But game.stet holds the sky, and nothing proves that it passes none of it on. That playback.stet
  holds back the rest of a night is only tested.
- **Most claims don't rule out a panic.** Replaying a logbook, finding the standing orbits and
  judging a win are proved never to panic. Elsewhere, an index or a range that isn't proved is
  checked as the page runs, and so are the ranges in whatever is saved, and in an address.

## The rules that must always hold

- **Periods and starts are whole hours, and bookings only move forward.** A night can be booked
  exactly when it's later than every night booked so far, fewer than twelve are booked, and nothing
  has been announced. This is proved.
- **The real orbit is never crossed off,** even when planets overlap or their depths are alike. No
  clouded hour counts against an orbit, and no label ever crosses one off. This is proved.
- **A season by hand neither tells you whose a dip is nor searches the orbits,** until you announce
  or ask for help. So it shows no standing orbits, or anything drawn from them. It's proved that a
  dip is put down to just the planets on its label, and that no verdict or mark in the fold or the
  calendar depends on how deep it is. The rest is only tested.
- **No reload, link or second tab gets you help and leaves the season by hand.** This is only
  tested.
- **A label or shortlist that fails to save is never shown without a warning.** This is only tested.
- **Nothing leaves the logbook's list unless you confirm it.** It's proved that "Remove" acts only
  after a yes, and only tested that it acts on the star that the question named.
- **Removing a star changes no other star's row, season, labels, shortlists or trials,** and gives
  back no night, announcement or choice of way. This is proved of the rows, their order and the
  seasons, and only tested of the rest.
- **Putting a star back changes no season, and no other row.** It's proved that every star keeps its
  moves, its way, its result and its place in the order of play.
- **Every star keeps the planets, weather, noise and robot's nights that it was published with,**
  since a saved game or a link has only the star's name. This is only tested, both as native code
  and as JavaScript.
- **Every logbook that an earlier release saved opens with the same seasons.** They're assisted if
  it's from before "By hand", and all listed if it's from before "Remove". This is only tested.

## Stars and links

There are 999 stars in each of four constellations. Taurus has one planet to a star, Auriga two,
Orion three, and Gemini two so alike that some dips fit either. Each planet's depth is known from
the start. Trial periods run from 16 to 72 hours. It's proved that every star has its
constellation's depths, and periods of at least 26 hours. The page doesn't reveal that, so the
shortest periods are decoys.

These are only tested:

- **Each star can be pinned down in six to ten nights,** by a robot that may ask a season only what
  the page may. A star redraws its sky until the robot manages that, which isn't proved to end, so a
  test plays all 3,996.
- **An address such as `?star=orion-4` gives everyone the same planets and weather,** whatever its
  capitals, and with a space or a hyphen. Back, Forward and a reload show the star that was there.
- **An address that names no star** is replaced by that of the listed star that you played last, or
  of Taurus 26 if none is listed. If it had a name that isn't in the catalog, a notice says so until
  you dismiss it, change star or reload. The notice cuts the name short after 40 characters.
- **What's playing out at one star never changes what another shows.**

One limit is that nothing stops a cheat. A sky follows from its star's name, so a second browser
gets another twelve nights, and so do moves that were never saved. The logbook's list takes a
hand-edited entry's nights and result on trust, though the season that it opens doesn't.

## Watching

A night runs from 18:00 to 06:00, and time stops at the dawn after your latest night. It's only
tested that the weather keeps to its forecast. These are proved:

- **The record has each hour of the booked nights so far,** once and in order. A clear hour reads
  the sum of the depths of the planets that cross in it, to within 0.12%, and is listed as a dip
  exactly when one does.
- **A season keeps its sky secret until you announce.** What it tells the page depends only on your
  moves, the planets' depths, the forecasts and the hours watched so far.

## Finding the orbits

An assisted season names the dips and searches the orbits for you, but it doesn't reason from one
planet to another. These are proved:

- **An orbit is crossed off exactly when it contradicts an observed hour,** which is one that
  couldn't have read as it did with the planet on that orbit, whatever the other planets were doing.
  So a clear hour with no dip crosses off every orbit that crosses in it, and a dip that fits either
  of two planets is held against neither. In Taurus, Auriga and Orion, an orbit is crossed off by
  any clear hour in which it differs from the real one.
- **The counts behind the hints are exact.** They count the standing orbits that cross on a night,
  or next cross at an hour. The real orbit is among those, so "will cross", "won't cross", "Certain"
  and "Hopeless" can be relied on.
- **A sure dip is a real crossing** of that planet.
- **A gap between dips offers every trial period that divides it,** in either way of playing.
- **A trial period opens on a standing start,** if it has one.

## Working a star out by hand

Until a star's first move, a switch offers "Assisted" or "By hand". A move is a booking, an
announcement or asking for help. Until then the choice is kept in the address, as `&by=hand`. A new
star from "Other stars" opens assisted, and "Copy a link to this one" doesn't choose a way.

These are proved:

- **A star's first move settles its way,** whatever a link says later, and no booking or
  announcement changes that.
- **A trial gets the first verdict that applies,** with the earliest hour against it. It's "Crossed
  off" if it crosses in a clear hour with no dip. It "Doesn't fit your labels" if it misses a dip
  that's labelled with its planet, or crosses at one that's labelled only with others. Otherwise it
  "Fits so far".
- **Each planet has a shortlist of up to twelve different orbits.** It takes a trial exactly when
  there's room, and the orbit is new and wasn't judged to be crossed off. Dropping one removes no
  other.
- **The calendar counts just the kept orbits that fit.** The real one may not be among them.
- **"Ask for help" makes the season assisted for good,** and costs no night. It acts only after a
  yes, and is granted exactly to a by-hand season that hasn't been announced, even before any night.

These are only tested:

- **You label the dips** in "Compare the dips", each with one or more planets. They come unnamed and
  uncoloured, wrong labels are accepted, and every chart follows your labels. Planets that cross
  together get a band once a label names them together. The list writes each dip as "Night of Dec
  18, 03:00", since that hour's calendar date is Dec 19.
- **The fold goes by your labels.** The gap is between the planet's last two labelled dips, and a
  trial with only a period runs through the latest, or else starts at 0.
- **A kept orbit stays until you drop it,** and the map shows them all.
- **Help is held back, with a warning, while a reload would find the season by hand,** as when
  storage is full. It isn't offered after the announcement.

One limit is that help is held back for as long as the browser's storage is blocked.

## Announcing, and the verdict

You announce all the planets together, at any point, and that ends the season. A planet's next
crossing may be by day. Winning and the score go by the record, and never by your labels.

These are proved:

- **You win exactly when every announced hour is that planet's next crossing,** which is the first
  that hasn't begun. So one at the very hour of the announcement counts. An hour that has passed is
  refused, and so is a second announcement.
- **A lucky guess wins, but doesn't beat the robot.** You beat it exactly when you win in fewer
  nights than it took, and every standing orbit agrees with your announcement. You'd then have won
  under any sky that read the same. A win is a gamble exactly when some standing orbit disagrees. By
  hand, that's any orbit that an assisted season would leave, even one that your labels rule out.
- **A label is counted right exactly when it names just the planets that crossed,** and the total is
  all the dips that were seen.
- **No label is saved without a check that you haven't announced.**

These are only tested:

- **Labels are fixed once you announce,** since that check gives the right answer.
- **The verdict has the number of nights that the robot took.**
- **The form is filled in from each planet's fold.** Assisted, it takes the orbit there if you tried
  it and it stands, or if it's the only one left. By hand, it takes your trial if it fits, or else
  the only kept orbit that fits. An untouched fold is no trial.
- **No words give away a result before the finale does.** Until its verdict, a season by hand stays
  so, and the logbook in that tab lists the star as "Announced". Then the page shows everything.
- **A win with any gamble in it ends "Your gamble paid off",** however many nights it took and
  whenever it was saved. The logbook still says "Discovered".
- **By hand, if you never asked for help,** a win is "Discovered by hand". The verdict on a season
  with dips says how many you labelled rightly, even if you labelled none.

One limit is that a verdict is given even if the announcement couldn't be saved. So if storage is
full, you can announce, see the answer, and reload to find the season still open, and by hand if it
was.

## The logbook

The logbook has your moves at each star, and "Other stars" lists it. You can remove a star from that
list, but that never erases its season, so a star can't be started afresh.

These are proved:

- **The logbook accepts just the moves that the rules allow,** gives back a season with those moves
  in order, and leaves the other stars as they were. It reads back from its saved text unchanged. If
  that text has been edited, any move that breaks the rules is passed over.
- **A move puts its star at the top of the list,** even one that was removed, and takes no other
  off.
- **Removing a star takes its row off the list, and putting it back lists it again.**
- **Only a move, a removal or putting back writes to the logbook.** Saving a trial, a label or a
  shortlist never does, so it doesn't list a star or change which was played last.

These are only tested:

- **Each row has a "Remove" button,** except that of the star you're at. "Keep it", Escape, Back or
  Forward answers its question with a no, and "Choose a star" stays open. After a yes, the focus
  goes to the row below, or else the one above.
- **A removed star keeps its labels, shortlists and trials.** A link opens it as you left it, it
  isn't offered as a new star, and a tab that's at it plays on.
- **Just a removed star's own page has "Put back in my logbook",** whether it's finished or under
  way. That asks nothing, is no move, and leaves its labels, shortlists and trials alone.
- **Removing and putting back outlast a reload,** and show at once in any other tab.

## Saving

The browser keeps the logbook, and each trial, label and shortlist as you change it. They share its
5 MB. A trial for every planet in the catalog would take under a fifth of that, and a star's labels
and shortlists take at most about 2 KB.

These are only tested:

- **The logbook outlasts a reload, and a second tab can't undo it.** An entry or a move that can't
  be read costs no other, and the page says so if it can read none of the logbook.
- **A warning is up exactly while a tab has an unsaved move, removal or star put back.** If another
  tab saves the logbook meanwhile, this one plays on but can't save, and its warning changes at once
  to say that it has to be reloaded. A tab that's left open across a deploy says the same at its
  next move, if the new release has saved what this one can't read.
- **Trials, labels and shortlists outlast a reload,** and one that can't be saved or read costs no
  other. A trial with only a period goes on following its best start, and an untouched fold stays
  untouched.
- **Of two tabs' trials, labels or shortlists, the later is kept.** It shows at once in any other
  tab at that star, and replaces one that the other tab couldn't save.
- **A warning at the foot of the window is up exactly while a reload would change one of the star's
  labels or shortlists.** An unsaved trial gets none. Once there's room, your next move, label or
  shortlist change at that star saves them all. An announcement saves them first. A label that's
  still unsaved then is never saved, and its warning stays.

These are the limits:

- **Rolling the site back loses what the older release doesn't know.** One from before "Remove"
  lists every star, and one from before "By hand" also shows every season assisted, and a win as
  plain "Discovered". Your next move then saves the logbook that way for good.
- **A browser that's killed can lose its last minute of saves,** with no warning.
- **Two tabs that save within a few milliseconds can lose one of the two saves,** with no warning.
- **A tab that's open when the site's data is cleared** starts its season afresh, but goes on
  showing the labels, shortlists and trials that it had, with no warning, until it's reloaded.

## Screens, keyboards and high contrast

With forced colours, the charts are drawn on the theme's background and in its ink, and the planets
keep their hues, in darker shades on a light theme. In the calendar, an hour with no crossing is
then a thin line, so that the dips stand out. The observatory is a picture, and keeps its night sky.

These are only tested:

- **"Compare the dips" is between the calendar and the fold** by hand, and wherever the page is in
  one column, as on a phone. In one column, Watch also scrolls the whole light curve into view.
- **A small screen cuts off no tab, button, label or row of the logbook.** The logbook's headings,
  rows and the focus ring of "Remove" are whole without scrolling sideways, from 390 wide with a
  font of up to 24 px, and from 360 wide with one of up to 20 px.
- **Each mark for a watched hour is in its chart's key,** and the light curve's line keeps clear of
  the depths that are written on it.
- **A star can be worked out by hand, removed or put back with the keyboard alone.**
- **With forced colours, each mark has a contrast of at least 3 and each word of 4.5,** and each
  swatch has its mark's colours. That's tested on ten screens, in Chromium's light and dark emulated
  themes, and goes by the styles and not by the pixels.

## The code

The code is in site/src, and `stet release` writes the site to site/dist.

- **The rules** are in files with no vars or views. Start with orbits, sky, evidence and season,
  whose part secret.stet proves that the sky stays hidden. by_hand and shortlist have the rules for
  working by hand, and findings holds what either way of playing knows of a planet.
- **The page's state** is built in layers. saving keeps the logbook, address chooses the star, and
  game plays on its sky. playback shows a night and vigil runs the finale's clock, and moves starts
  them. trials and handiwork keep the player's notes, each kind in a jotter. analysis works out what
  may be shown, and desk has what the player is looking at.
- **The views** are in site/src/views.
- **The tests** are beside the code, by subject, and the page tests' shared steps are in
  playing.tests. A page test can't force colours or change the browser's font size, so two scripts
  in test/ drive Chromium from node for those.

The page uses Stet's look, icons, dialog, tabs, toasts, tooltips and data_table. It leaves out
zoomable, since the orbit map is always seen whole and a click snaps to the nearest dot. It leaves
out range_slider, since each slider has one thumb, and list_keys and shortcuts, since the calendar's
radio buttons and the sliders bring their own keys. The notice of an unknown star isn't a toast,
since it has to go when the star changes, and only a toast with a second button can be taken down.
A label is two or three buttons and not a MultiSelect, since there's nothing to type or search. The
labels and the shortlist are lists and not data tables, since they flow into columns, and their rows
are controls with nothing to filter. On a phone the logbook stays a table, with narrower columns,
or two lines to a row if the text is large, since only two of data_table's cards would be in view at
a time.
