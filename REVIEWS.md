# Reviews

## 2027-01-09, at de7c9b0: no bug found

The built site was played in Chromium, by mouse, touch and keyboard, from 320 to 1,280 wide.

- **The rules.** 48 seasons of 0 to 12 nights, half of them by hand with random labels, matched a
  separate brute-force model in the standing counts, verdicts, dates, "Certain", the win and both
  scores. 600 random steps raised no panic.
- **Removing.** Escape, double clicks, held keys, 30 rows in turn by keyboard, the last of 60 rows
  on a phone, a move in another tab while the question is open, Back to a cached page, and logbooks
  that two earlier releases saved.
- **The rest.** 21 odd addresses, the site in a folder, storage that's full or blocked, and a
  logbook that's cut short. With all 3,996 stars in the logbook, no step took half a second.

### Gaps for the owner to decide

README.md names each of these, and each was seen. The worst is first.

1. **A removal can't be undone for a finished star.** Discover Taurus 26 and remove it. Its link
   still shows the win, but it's never listed again. This is README's open question.
2. **Labels, shortlists and trials are lost with no warning when storage is full.** At Orion 77, by
   hand, with Dec 1 watched, fill storage, label the dip and keep period 66, start 13. Both show as
   done, and a reload has neither.
3. **Rolling the site back loses data for good.** One move under the release at ce31cb9 lists the
   removed stars again. One under 8560bb3 also makes every by-hand season assisted, and turns
   "Discovered by hand" into "Discovered", which README didn't say. A tab that was only left open
   across the deploy did neither, since it refused to save, with a warning. The one from 8560bb3 did
   show a by-hand season's standing orbits.
4. **A tab with an unsaved move stops saving once another tab saves, even just a removal.** Fill
   storage and watch a night, remove a star in a second tab, and free the storage. The first tab
   still lists that star, and saves no later night. Its warning stays up, but doesn't say that only
   a reload, which loses those nights, will let it save again.
5. **Moves can be lost with no warning.** A browser that was killed just after four nights came back
   with two. Two tabs that booked at the same instant kept one booking, but 5 ms apart kept both.
6. **With storage full, a miss can be played again.** At Taurus 26, by hand, watch Dec 1, fill
   storage and announce wrongly. The verdict gives the hour. Free the storage, reload and announce
   that hour, and it's "Discovered by hand". The owner has already accepted this.
7. **With storage blocked, "Ask for help" gives none** at a star that was opened with `&by=hand`.
   The page says that it's held back until it's saved, which in that browser is never.

## 2027-01-09, at efe3c64: no bug found

The code is as it was for the review above, so this one looked at the charts, the controls and the
browser's settings. It played the built site in Chromium alone, from 320 to 1,920 wide.

- **The charts.** 24 seasons, half of them by hand, took 60 random steps each by mouse, touch and
  keyboard. After every step, the sliders, the fold's columns and rings, the map, the calendar's
  marks, the gap and the verdict matched what a separate model worked out from the hours shown. A
  click picked the orbit under it, and a reload changed no label, trial or shortlist.
- **Doing it twice.** A double tap on "Announce…", with "Send the announcement" opening under the
  finger, sent nothing. One on "Drop" dropped one orbit. Holding Enter or Space neither announced
  nor got help.
- **Other tabs.** Labels, trials and shortlists caught up in a frozen tab, and after Back to a
  cached page. A tab took in another's bookings and announcement in the middle of a night. One that
  was left open across a deploy with the same saved types went on saving.
- **The edges.** Twelve nights that end on Jan 5, with the form's last hour announced. Removing a
  star from a sorted logbook, and reaching the last of 300 rows. Each of the 3,996 stars opened,
  with no panic and in under half a second.

### Gaps for the owner to decide

The seven above are still open. These three are smaller, and README.md doesn't name them. Each was
seen, and none costs a move or gives a wrong answer.

1. **Large text cuts off "Remove".** With the browser's font size at 24 px, a logbook that has
   "Gemini 899, Discovered by hand" shows "Re" at 390 by 800, until it's scrolled sideways. At 1,280
   wide it shows "Remov". At 20 px the row fits at 390, but not at 360. The button still works.
2. **High contrast blanks most of the charts' keys.** With forced colors, at Orion 77 by hand,
   "Labelled dip", "No crossing", "Kept, and fits" and others have no swatch, and the marked night
   loses its frame. With a light theme, the light curve is very faint and the map's ring can't be
   seen.
3. **A tab that's open when the site's data is cleared keeps notes that are no longer saved.** At
   Orion 77, by hand, watch Dec 1, 3 and 7, label the dip at 21:00 on Dec 7 as b, and keep period
   60. Clear the data. The season starts afresh, but b has "1 kept", and watching Dec 7 brings the
   label back. A reload keeps that night, and has neither.
