# Sail or Stay Ashore

This web page lets an offshore wind coordinator practise the morning weather call. It deals a queue
of 14 made-up mornings, grades each call on the forecast that you were shown, and then plays the day
out, so that you can tell your judgment from your luck. It's for practice, and not for planning real
work at sea.

## Run it, and play a morning

You need Stet, and node 22.15 or later. Run this in the project's folder:

    stet run --watch

1. Open http://127.0.0.1:8080/queues/1/mornings/1. It shows a job, the crew's limits, and twenty
   *runs* of a wave and wind forecast, each of which is one way that the day could go.
2. You can **sail**, **delay** three hours or **stay** ashore. Choose **Sail at 06:00**, say that
   you're **80%** sure, and press **Make the call**.
3. Watch the day, or press **Skip to the evening**. The debrief says "The best call" and "Earned",
   with **judgment +25, luck +75 and 100 points**.

That trip works in 15 of the twenty runs, where it earns 100 points, and fails in five, where it
costs 200. The average, +25, is your judgment. The actual weather was one of the 15, so the other
75 points were luck.

Had you delayed, a buoy would have reported which half of the runs the weather was in, and you'd
have made a second call, to **go** or to **stand down**.

Press **Next morning** to go on. The **Report** shows your overconfidence, the working days that you
missed, and whether you answered four disguised repeats consistently. The first screen starts a new
queue, and a friend who opens the same number gets the same mornings and the same weather.

## The rules

These ten always hold.

1. **A call is graded only on what was shown before it.**
2. **A trip is workable only if both transfers, the job and the trip home fit within the limits.**
   The waves must be within the boat's limit throughout, and within the transfer limit for both
   transfers. The wind must be within its limit from the first transfer to the second, and the crew
   must be home in time. A reading that equals its limit is allowed.
3. **The actual weather is fixed before you answer.** It's one of the twenty runs, drawn when the
   queue is dealt. A call is final, and the mornings come in order.
4. **A repeat gives every first call exactly the grade that its original does,** and never has its
   job length or its lines.
5. **A queue that you've answered keeps every grade, every point and every missed day.**
6. **A trip that's home in time works in exactly the runs that you can see staying out of the red.**
7. **Between your two calls, the page tells you which half the weather is in, and nothing more about
   it.** Until the second there's no grade, no playback, no entry in the report and no next morning.
   A reload returns to the second call.
8. **A morning's luck averages exactly 0 over its twenty runs,** if you always answer the same buoy
   report in the same way.
9. **Removing a queue changes nothing in any other queue.**
10. **A queue that you've removed doesn't come back to the first screen by itself,** after a reload
    or because another tab was open.

### The forecast and the buoy

- Real weather can fall outside a forecast, but here it never does, so the odds shown are exact. The
  weather is hidden from the screen, and not from someone who reads the page's memory or tries the
  queue in another browser first.
- The wave chart ends at most 0.50 m above the boat's limit, and the wind chart at most 4 m/s above
  its limit. Every limit, and every reading below that ceiling, is on the chart. A higher line runs
  off the top, and tracing it still gives its true readings.
- The runs are ranked by wave height at the late departure's hour, and a tie goes to the lower run
  number as calmer. The first ten are the *calmer half*, and the rest are the *rougher half*. You
  can pick out either on both charts before your first call.
- Every delay brings the buoy's report and a second call, even if the late trip can't be home in
  time. The other ten runs fade.

### Scores and verdicts

- A workable trip earns 100 points, or 80 after a delay. A failed trip costs 200, staying scores 0,
  and standing down costs 20. *Judgment* is a call's average over the runs that are still possible,
  and *luck* is the rest of the points.
- A first call is *sound* if its judgment is within 15 points of the best call's, and otherwise it's
  *weak*. Only the better second call is sound, so going needs 7 of the 10 runs left.
- A delay's judgment is the average of the two halves' better second calls. So it beats staying
  exactly when the late trip works in 8 or more of the 10 in at least one half. A delayed morning's
  judgment is the delay's, less what the second call gave up, and the morning is sound only if both
  calls are.
- A call *comes off* if its trip is workable. Staying comes off if neither trip is, and standing
  down does if the late one isn't.
- Your confidence is the chance that the call comes off. A delay's is over all twenty runs, and a
  second call's is over the ten left. It's stated in tens from 0% to 100%, and scores no points.
- A sound call is *Earned* if it came off. If it didn't, it's *Fair caution* for staying, and
  *Unlucky* for a trip. A weak call is *Misjudged* if it didn't come off. If it did, it's *Too
  cautious* when its luck is 0, which is staying or a delay that works in all twenty runs, and
  otherwise it's *Got away with it*. No verdict speaks of luck when luck is 0.
- A weak delay followed by standing down is a *Wasted wait*. Other delayed mornings take the
  verdicts above, by whether the morning was sound and the second call came off. Standing down
  counts as staying there, whatever the luck. If you stood down and luck isn't 0, the debrief adds
  that the luck was in the buoy's report.

### The report

- The headline counts sound mornings. What a second call gave up goes under going out or staying
  in. What a delay gave up goes under *Waiting on poor odds* if staying was best.
- You're *overconfident* if your average confidence, over every call, is more than 5 percentage
  points above the forecast's average chance for those calls, and *underconfident* if it's more than
  5 below. Otherwise you're *right on average, but typically out* if your confidence is more than 15
  points from each call's chance on average, in either direction, and if not, you *matched the
  forecast*. The finding uses exact averages, which are then shown to the nearest tenth.
- A day is *missed* if a trip would have worked and the job wasn't done. That's put down to a weak
  call if the morning wasn't sound.
- A repeat has another site, task, clock and remark, and other limits. Its job is at least an hour
  longer or shorter, with a home-by time to suit, and its delay can be home in time exactly when the
  original's can. Its lines are of the same kind of weather, as natural and as clear of the limits
  as any other morning's. Each call comes off in as many runs as on the original, and the late trip
  works in as many of each half. Its actual weather is drawn afresh.
- Repeats compare first calls only. The same call is *much surer* or *much less sure* if your
  confidence moved by 30 percentage points or more. That isn't shown in green, but it still counts
  as the same call.
- Green means good and red means bad. The report prints without its picture and buttons, and needs
  no backgrounds.
- Whatever a colour tells you, you can still tell on the printed report, and on every screen in high
  contrast. In both, each kind of day in the calendar has its own outline too. In high contrast,
  your call and confidence have the theme's highlight, and marks that have a key or a named colour
  keep it.

### Old queues

A queue with any answer from before the buoy keeps the *old rules* to its end, and says so on its
mornings and its report. There a delay commits the crew, and its judgment is the late trip's average
over all twenty runs. Its hints, rules, debriefs and report have no halves, and no verdict or row
for waiting. Nor do they say that a delay can be the best call at 50%, since there it can't.

### Removing a queue

- Every queue under *Your latest queues* and *Earlier queues* has a **Remove** button, which asks
  first. *Keep it* or Escape keeps the queue.
- A removed queue leaves both lists at once. The others keep their order, and the table has the
  newest ten. The big button goes to the newest unfinished queue that's left, or else starts a new
  one. With none left, the first screen is as on a first visit.
- Removing a queue doesn't erase its calls, since you can't answer again once you've seen the
  weather. Its number or its address still opens it where you left off.
- Only a new call in a removed queue puts it back, in its old place, and the morning says so before
  you make one. Looking at it doesn't, so a finished queue stays off the lists. Nor does a call from
  a tab that hasn't heard of the removal.

### Saving, other tabs and older pages

Only your calls and removals are saved, and they stay in your browser. Old queues are in one
*logbook*, under the key `logbook`, and the others are in a second, under `logbook-with-buoy`. The
removed queues' numbers are under `removed-queues`.

**A save can fail.**

- Each call or removal that can't be saved brings a warning, even if you dismissed the last, and you
  play on. One warning shows at a time, until you dismiss it or everything is saved.
- Once there's room, your next call or removal in that tab is saved along with all those that
  couldn't be, whatever other tabs have saved since. Until you make one, the tab may not show
  theirs.
- If you reload before then, those mornings can be answered again, and those queues are listed
  again.

**What's saved can be damaged.**

- A saved queue that can't be read starts again, and a notice says so. The other queues are kept,
  unless the saved text is cut short. Then every queue in that logbook starts again, with the
  notice.
- If the saved removals can't be read, all the removed queues are listed again.

**Another tab can save first.**

- If another tab has saved its own call for the same morning, that one stands. If it's a delay with
  no second call, it takes yours. If you made none, your later mornings are saved, and show once
  you've made it.
- The browser has no lock on its storage. So if two tabs answer within a few milliseconds, one
  answer may be lost, and that morning can be answered again. One of two removals may be lost in
  the same way.

**A tab can still have an older page.**

- A page from before the buoy can carry on with an old queue, and can't touch a new one's answers.
  If it starts a queue that you've already begun with the buoy, its answers to that are ignored.
- If it has saved a queue before you could, the queue has the old rules. Your calls follow that
  tab's as far as your next delay, which would commit the crew there. That delay and the calls after
  it are left out, and you're warned.
- The very first version saves in another storage area, which is always read too, and it can't see
  a newer page's calls. If both play on in the same queue, the newer page's calls stand. The first
  version's calls for those mornings are ignored, with no warning, and its later ones are kept.
- A page from before the Remove button lists the removed queues until it's reloaded, and can't undo
  a removal.

## What's proved

The proofs cover what the page works out. They don't cover what it draws and writes on the screen,
or that anything is saved. These hold for every input, and their claims are in site/src/rules.

- Rule 2 holds, and a reading that's blamed for a failed trip was over its limit in the stage that's
  named. A trip that's home in time works in exactly the runs that go neither into the red zones nor
  above them, and a run's three peak readings tell the same.
- The charts' ceilings and the halves are as above, and the buoy reports the actual run's half.
- Points, judgment, soundness and verdicts are as above. A grade comes only from the morning's
  forecast, job and limits, and for a second call the buoy's report. Rule 8 holds, even in old
  queues.
- No call is worth more than the one that's named best. Sailing beats staying exactly when it works
  in 14 runs or more, and an old queue's delay in 15 or more. Neither is sound if it works in 12 or
  fewer. Nor is a wait for the buoy if you should stand down whatever it reports, or staying when a
  trip works in 16 or more. "Got away with it" always has good luck, and "Unlucky" bad.
- A queue is dealt from its number, and not from the clock or the browser's random numbers. Whatever
  you answer, a morning's weather, points and luck, and which trips would have worked, all come from
  the run that was dealt.
- A call is accepted exactly when it's the one that's due, and never changes one that's been made.
- Rule 4 holds under both sets of rules, even for lines that are moved up or down, and a repeat's
  late trip works in as many runs of each half. That a later showing is dealt as a repeat is only
  tested.
- The report's totals are the sums of its mornings, and its missed days are as above. It counts each
  answered repeat once, pairs it with an earlier showing, and says rightly how your call changed.
- The finding on confidence and its figures are as above. You're never faulted if you were within 5
  points of each call's own chance, and the form always offers a confidence that's that close. That
  the finding takes in every call is only tested.
- A queue has the old rules exactly when it has answers in the old logbook and none in the new. That
  each answer goes into the right logbook is only tested.
- Catching up never changes or drops a saved call, or changes its queue's rules. The tab's own calls
  fill in all that's missing, unless the queue was saved under the other rules, and the first
  version's calls fill in the old logbook in the same way. Only the removals that the tab couldn't
  save change. Finding those, and reading what's really stored, are only tested.
- The list of queues has exactly those that you've begun and not removed, and removing one leaves
  the others in order. That the newest comes first, and how the table and the big button use the
  list, are only tested.

These hold for every screen, including any that's added later. The claims are in site/src/app.stet
and site/src/desk, and rely on Stet's experimental model of how a page runs.

- A screen can get the actual weather only for finished mornings, and the buoy's half only between a
  delay and its second call. That goes by the calls you've made, saved or not. No claim would stop a
  new function in rules/queue.stet or rules/dealer.stet from giving the weather out.
- A screen writes to the storage only when a call is made or a queue is removed. It's only tested
  that those change nothing else, such as another queue's calls.
- A call is recorded only as the form hands it over, or copied from another logbook. It's only
  tested that the form hands over what you picked, for the morning that's showing, when you press
  the button.
- A queue is removed only after you've said yes to a question, and is put back only after a new call
  in that very queue. It's only tested that the question names the queue that goes, that catching up
  repeats just those changes, and that nothing else undoes a removal.

Sizes and ranges, such as twenty runs and a confidence of at most 100, are checked at run time
wherever the compiler can't prove them, and whenever saved answers are read.

## What's only tested

Stet's pages are experimental, and this one has been tried only in Chromium.

- Tests read back the charts, the hints, the rules and the links, and use the mouse, the keyboard
  and a finger. They count the lines that stay out of the red, measure that lines and limits land
  within their charts, and check that nothing gives the weather away early.
- Scripts check the colours in light and in dark, the fading, high contrast and printing. They use
  Chromium's emulation of forced colours, and not Windows itself, and the print styles with the
  backgrounds taken away. Real PDFs were only looked at by hand.
- The report is compared with mornings that were worked out by hand, and with a plain version of
  both sets of rules, on generated queues and answers. Tests also check each weak call's kind of
  slip, and that a debrief names the earliest breach, unless the trip can't be home in time.
- For rule 5, 106 numbers from all over the range have to deal what they always have, and give a
  saved answer the same marks.
- Tests check that each run is about as likely to be drawn, and that every call is best on some
  morning. They check that the four repeats are well spaced, with fresh weather and other details,
  and that on average their lines and halves are like the originals'.
- The search for a repeat's lines ends in all 999,999 queues, which was checked once by dealing them
  all. The slowest, 866593, opens in about a second and a half, and a typical one in a fifth of a
  second. With 5,000 queues listed, a removal takes about 0.3 s.
- Saving is tested with reloads, a killed browser, two tabs, a long history, older pages and their
  answers, and full or damaged storage. The warning and catching up are compared with a plain model
  of two tabs, and every order of four calls with the very first version is tried.

## The code

    stet prove           # proves the claims
    stet test --scripts  # runs the tests, which need Chromium and Python
    stet release         # writes the site to site/dist

The site needs no server of its own, but its host has to answer every address with index.html.

| In site/src | What it has |
|-|-|
| rules/trip, buoy | Whether a trip works, and which half a run is in |
| rules/scoring, second_call, review, luck, report | What a call is worth, and what a morning and a queue add up to |
| rules/dealer, patterns, forecaster, setting, twin, disguise, likeness | Making up the mornings and their repeats |
| rules/queue | The sealed weather, and the two ways that it gets out |
| rules/chart, peaks | What the charts take in, and a run's worst readings |
| rules/logbook, logbooks, removals, catching_up | The answers, which queues are listed, and putting two tabs' calls together |
| desk | Keeping those in the browser, with desk.stet as the screens' way in |
| views | The screens, each with its styles and its page tests |
| testing | The steps, the saved format and the table readers that the page tests share |

The scripts in site/test drive Chromium directly, for what a page test can't do, and share the code
in site/test/support.

The mornings are dealt again from the queue's number, so a change to what a number deals or an
answer earns would break rule 5. The fingerprints in rules/queue.tests are there to notice one. A
repeat's lines are drawn last, each to end as one run of the original does, so they don't affect an
old queue. But they decide which half a repeat's actual run is in, and a saved second call rests on
that. If you do change how they're found, deal every queue again, to see that each search ends.

The page uses Stet's look, tabs, dialog, tooltips, icons and data table. The charts are its own,
since Stet has no part for them. The halves are picked with the look's segmented buttons, since they
only fade lines and have no panels as tabs do. It leaves out shortcuts, because a call is two radio
groups and a button, which already work from the keyboard. It leaves out toasts, because one notice
belongs beside the button that causes it, another has to stay, and the warning of a failed save has
to go when all is saved, which a page can't make a plain toast do.
