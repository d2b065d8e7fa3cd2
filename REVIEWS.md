# Reviews

## 2027-01-09, of 3a2b828

Tried on the built site, in Chromium:

- Twenty whole queues, among them 1, 866593 and 999999, with random calls. Each morning's odds,
  halves and points, and each report's totals, missed days, average confidence and repeats, were
  worked out apart from the code, from the lines and limits on the screen. All agreed.
- Double clicks, a held Enter, Back, a sorted table, odd queue numbers and addresses, a phone's
  screen, an old queue and 5,000 queues.
- Two tabs, a frozen tab, a browser killed straight after a call, and full, blocked and damaged
  storage.

### Bugs

Both need a save to have failed first. For that, `localStorage` was filled from the console.

**1. After one failed save, a tab can lose the rest of the queue, with no warning and room to
spare.**

- Input: stay at 50% on morning 1 of queue 1. Fill the storage, stay on morning 2, and dismiss
  "Your changes couldn't be saved on this device." Free the storage. In a second tab, answer morning
  1 of queue 2. In the first, stay on mornings 3 to 14, open the report and reload.
- Right answer: mornings 3 to 14 are saved, as there's room, or else she's warned. README.md says
  "If a call can't be saved, you're warned". Without the second tab's call, all 14 are saved.
- What it did: none of the twelve calls brought a warning, and the report said "3 sound mornings
  out of 14". After the reload it said "Queue 1 · 1 of 14 mornings", so 13 could be answered again
  with their weather known. If the first warning is left up, it stays, and the calls are still lost.

**2. Once the warning has been dismissed, later calls and removals that can't be saved get none.**

- Input: answer morning 1 of queues 1, 2 and 3, and fill the storage. Remove queue 3, dismiss the
  warning, remove queue 2, and reload.
- Right answer: a warning for queue 2 as well. The ticket says "If the removal can't be saved, warn
  her", and README.md says so of removals and of calls.
- What it did: queue 2 left the list with no warning, and was back after the reload. Calls go the
  same way: with the warning dismissed at morning 2, mornings 3 to 14, begun a minute later, brought
  none, and a reload left 1 of 14.

### For the owner to decide

README.md names these gaps, and each was seen.

- Two tabs that answered different queues at the same instant lost one of the two calls, five times
  out of five, with no warning. That took a timer, and one person could hardly do it by hand.
- If the saved removals are damaged, the removed queues are listed again, with no notice.
- If a call can't be saved, the buoy's report and the weather are still shown. After a reload, she
  can make the call again knowing them.
- README.md says that a damaged queue starts again and the others are kept. That held for a bad
  value in one queue. With the saved text cut nine characters short, all three queues started again,
  with the notice, though two of them were whole.

### Small things

- A friend's queue number of 0 or 1000000 gets "This isn't valid.", which doesn't give the range.
- Back, while "Remove queue 2?" is open, leaves the notice "This page changed before you could
  answer “Remove queue 2?”". Until it's dismissed, it also shows inside "Remove queue 1?".
- At 360 pixels wide, "This trip ends too late. Home by 13:00" wraps on to the trip's stages, on the
  late trip of queue 1's morning 6.

## 2027-01-09, again, of 07cde04

This looked where the review above didn't. Its bugs weren't tried again, and the code hasn't changed
since. Tried on the released site, in Chromium:

- 150 queues with random calls, at 320 pixels wide. Each verdict, the hour of each breach, the trips
  that "would have worked", the four kinds of slip and the finding on confidence were worked out
  apart from the code, from the lines and limits on the screen. All agreed.
- Upgrades from four earlier versions, each built and played: 7bfbcc7, df04454, ff2d928 and 287d5c3.
  Twelve whole queues kept every grade, point and missed day. A tab of each was also left open.
- Leaving a half-filled form or a playback and coming back, the keyboard alone, touch, and three
  tabs reopened together after each of three killed browsers.
- No network, plain HTTP, a Danish locale, a slowed processor, cleared site data, high contrast and
  printing.

### Bugs

**1. A tab that still has the first version loses its calls, with no warning.** This is narrow:
tabs of the three later versions kept theirs.

- Input: serve 7bfbcc7, stay at 50% on morning 1 of queue 5, and leave the tab open at morning 2.
  Serve today's site at the same address. In a second tab, stay on morning 1 of queue 6. In the
  first, stay on mornings 2 to 4, and then load /queues/5/report.
- Right answer: "Queue 5 · 4 of 14 mornings", as it is without the call in queue 6. README.md says
  that "a tab that still has the old page can carry on with an old queue".
- What it did: the first tab played all three mornings as usual, and the report then said
  "Queue 5 · 1 of 14 mornings". Their weather had been shown.

**2. In high contrast, she can't see which confidence she has picked for a call that's final.**

- Input: turn on forced colours, as Windows' contrast themes do. Here that was Chromium's emulation
  of `forced-colors: active`. On morning 1 of queue 1, click "Sail at 06:00", then 10%, then 90%.
- Right answer: the chosen call and confidence are marked, as the trip's tab and "All twenty" are.
  She's scored on that confidence, and can't take it back.
- What it did: pictures of the form at 10% and at 90% were identical, in light and in dark. The
  chosen call has no mark either, and can be told only from the question under it. On the report,
  the confidence chart is empty, and worked and missed days all look alike in the calendar.

### For the owner to decide

- README.md says that an old tab's answers are ignored if it starts a queue that she has begun with
  the buoy. That happens with no notice: a tab of ff2d928 played four mornings of queue 5, and the
  report then had only the one that was answered in the new tab.
- Nothing promises that the report can be printed, but it's the page that she might hand to someone.
  Saved as a PDF with the default of no backgrounds, its confidence chart is empty, its legends have
  no keys, and its headline and missed days are pale grey.
