# Reviews

## 2027-01-09, of 3a2b828

Tried on the built site, in Chromium:

- Twenty whole queues, among them 1, 866593 and 999999, with random calls. Each morning's odds,
  halves and points, and each report's totals, missed days, average confidence and repeats, were
  worked out apart from the code, from the lines and limits on the screen. All agreed.
- Double clicks, a held Enter, Back, a sorted table, odd queue numbers and addresses, a phone's
  screen, an old queue and 5,000 queues.
- Two tabs, a frozen tab, a browser killed straight after a call, and full, blocked and damaged
  storage.

### Bugs

Both need a save to have failed first. For that, `localStorage` was filled from the console.

**1. After one failed save, a tab can lose the rest of the queue, with no warning and room to
spare.**

- Input: stay at 50% on morning 1 of queue 1. Fill the storage, stay on morning 2, and dismiss
  "Your changes couldn't be saved on this device." Free the storage. In a second tab, answer morning
  1 of queue 2. In the first, stay on mornings 3 to 14, open the report and reload.
- Right answer: mornings 3 to 14 are saved, as there's room, or else she's warned. README.md says
  "If a call can't be saved, you're warned". Without the second tab's call, all 14 are saved.
- What it did: none of the twelve calls brought a warning, and the report said "3 sound mornings
  out of 14". After the reload it said "Queue 1 · 1 of 14 mornings", so 13 could be answered again
  with their weather known. If the first warning is left up, it stays, and the calls are still lost.

**2. Once the warning has been dismissed, later calls and removals that can't be saved get none.**

- Input: answer morning 1 of queues 1, 2 and 3, and fill the storage. Remove queue 3, dismiss the
  warning, remove queue 2, and reload.
- Right answer: a warning for queue 2 as well. The ticket says "If the removal can't be saved, warn
  her", and README.md says so of removals and of calls.
- What it did: queue 2 left the list with no warning, and was back after the reload. Calls go the
  same way: with the warning dismissed at morning 2, mornings 3 to 14, begun a minute later, brought
  none, and a reload left 1 of 14.

### For the owner to decide

README.md names these gaps, and each was seen.

- Two tabs that answered different queues at the same instant lost one of the two calls, five times
  out of five, with no warning. That took a timer, and one person could hardly do it by hand.
- If the saved removals are damaged, the removed queues are listed again, with no notice.
- If a call can't be saved, the buoy's report and the weather are still shown. After a reload, she
  can make the call again knowing them.
- README.md says that a damaged queue starts again and the others are kept. That held for a bad
  value in one queue. With the saved text cut nine characters short, all three queues started again,
  with the notice, though two of them were whole.

### Small things

- A friend's queue number of 0 or 1000000 gets "This isn't valid.", which doesn't give the range.
- Back, while "Remove queue 2?" is open, leaves the notice "This page changed before you could
  answer “Remove queue 2?”". Until it's dismissed, it also shows inside "Remove queue 1?".
- At 360 pixels wide, "This trip ends too late. Home by 13:00" wraps on to the trip's stages, on the
  late trip of queue 1's morning 6.
