# Sail or Stay Ashore

A practice queue of morning weather calls for offshore wind crews, which tells judgment from luck.

Each of 14 made-up mornings shows twenty runs of a wave and wind forecast, a job and the crew's
limits. You choose to **sail**, **delay** three hours or **stay** ashore, and say how sure you are.
After a delay, a buoy reports which half of the runs the weather is in, and you call again: **go**
or **stand down**. Each call is graded on what you'd been shown, and then the day plays out. The
report shows your overconfidence, the working days that you missed, and whether you answered four
disguised repeats consistently. Answers stay in your browser, and a friend who opens the same queue
number gets the same mornings and the same weather. It's for practice, and not for planning real
work at sea.

    stet run --watch    # serves it at http://127.0.0.1:8080
    stet prove          # proves the claims
    stet test --scripts # runs the tests, some of them in Chromium
    stet release        # writes the site to site/dist

It's written in Stet, whose pages are experimental, and has been tried only in Chromium. It needs no
server of its own, but its host has to answer every address with index.html.

## The rules

1. **A call is graded only on what was shown before it.** A workable trip earns 100 points, or 80
   after a delay. A failed trip costs 200, staying scores 0, and standing down costs 20. *Judgment*
   is a call's average over the runs that are still possible, and *luck* is the rest of the points.
   A first call is *sound* if its judgment is within 15 points of the best call's.
2. **A trip is workable only if both transfers, the job and the trip home fit within the limits.**
   The waves must be within the boat's limit throughout, and within the transfer limit for both
   transfers. The wind must be within its limit from the first transfer to the second, and the crew
   must be home in time. A reading that equals its limit is allowed.
3. **The actual weather is fixed before you answer.** It's one of the twenty runs, drawn when the
   queue is dealt. A call is final, and the mornings come in order.
4. **A repeat gives every first call exactly the grade that its original does,** and never has its
   job length or its lines.
5. **A queue that you've answered keeps every grade, every point and every missed day.**
6. **A trip that's home in time works in exactly the runs that you can see staying out of the red.**
7. **Between your two calls, the page tells you which half the weather is in, and nothing more about
   it.** Until the second there's no grade, no playback, no entry in the report and no next morning.
   A reload returns to the second call.
8. **A morning's luck averages exactly 0 over its twenty runs,** if you always answer the same buoy
   report in the same way.
9. **Removing a queue changes nothing in any other queue.**
10. **A queue that you've removed doesn't come back to the first screen by itself,** after a reload
    or because another tab was open.

### The buoy

- The runs are ranked by wave height at the late departure's hour, and a tie goes to the lower run
  number as calmer. The first ten are the *calmer half*, and the rest the *rougher half*. You can
  pick out either on both charts before your first call.
- Every delay brings the buoy's report and a second call, even if the late trip can't be home in
  time. The other ten runs fade.
- A second call's judgment is its average over the ten runs left. Only the better of the two is
  sound, so going needs 7 of the 10.
- A delay's judgment is the average of the two halves' better second calls. So it beats staying
  exactly when the late trip works in 8 or more of the 10 in at least one half.
- A delayed morning's judgment is the delay's, less what the second call gave up. The morning is
  sound only if both calls are, and a day that's missed is put down to a weak call if it wasn't.
- A weak delay followed by standing down is a *Wasted wait*. Other delayed mornings take the
  verdicts below, by whether the morning was sound and the second call came off. Standing down
  counts as staying there, whatever the luck.
- If you stood down and luck isn't 0, the debrief adds that the luck was in the buoy's report.
- The report's headline counts sound mornings, its confidence card counts every call, and its
  repeats compare first calls only. What a second call gave up goes under going out or staying in.
  What a delay gave up goes under *Waiting on poor odds* if staying was best.
- **A queue with any answer from before the buoy keeps the old rules to its end,** and says so on
  its mornings and its report. There a delay commits the crew, and its judgment is the late trip's
  average over all twenty runs. Its hints, rules, debriefs and report have no halves, and no
  verdict or row for waiting. Nor do they say that a delay can be the best call at 50%, since there
  it can't.

### Removing a queue

- Every queue under *Your latest queues* and *Earlier queues* has a **Remove** button, which asks
  first. *Keep it* or Escape keeps the queue.
- A removed queue leaves both lists at once. The others keep their order, and the table has the
  newest ten. The big button goes to the newest unfinished queue that's left, or else starts a new
  one. With none left, the first screen is as on a first visit.
- If a removal can't be saved, you're warned, as for a call. If you reload before it has been saved,
  the queue is listed again. So are they all if the saved list of removals can't be read.
- Removing a queue doesn't erase its calls, since rules 3 and 5 still hold: you can't answer again
  once you've seen the weather. Its number or its address still opens it where you left off.
- Only a new call in a removed queue puts it back, in its old place, and the morning says so before
  you make one. Looking at it doesn't, so a finished queue stays off the lists. Nor does a call
  from a tab that hasn't heard of the removal.

### When a save fails

- Each call or removal that can't be saved brings a warning, even if you dismissed the last, and you
  play on. One warning shows at a time, until you dismiss it or everything is saved. If you reload
  before then, those mornings can be answered again.
- Once there's room, your next call or removal in that tab is saved along with all those that
  couldn't be, whatever other tabs have saved since. Until you make one, the tab may not show
  theirs.
- If another tab has saved its own call for the same morning, that one stands. If it's a delay with
  no second call, it takes yours. If you made none, your later mornings are saved, and show once
  you've made it.
- If a tab with an old page has saved a queue before you could, the queue has the old rules. Your
  calls follow that tab's as far as your next delay, which would commit the crew there. That delay
  and the calls after it are left out, and you're warned.

### What the brief left open

- Real weather can fall outside a forecast, but here it never does, so the odds shown are exact.
- Confidence is the chance that the call *comes off*: that its trip is workable, for staying that
  neither trip is, and for standing down that the late one isn't. A delay's is over all twenty runs,
  and a second call's over the ten left. It scores no points, and is stated in tens from 0% to 100%.
- The report calls you *overconfident* if your average confidence is more than 5 percentage points
  above the forecast's average chance for your calls, and *underconfident* if it's more than 5
  below. Otherwise you're *right on average, but typically out* if your confidence is more than 15
  points from that call's chance on average, in either direction, and if not, you *matched the
  forecast*. The finding uses exact averages, which are then shown to the nearest tenth.
- A day is *missed* if a trip would have worked and the job wasn't done.
- No verdict speaks of luck when luck is 0. A sound call is *Earned* if it came off. If it didn't,
  it's *Fair caution* for staying, and *Unlucky* for a trip. A weak call is *Misjudged* if it didn't
  come off. If it did, it's *Too cautious* when its luck is 0, which is staying or a delay that
  works in all twenty runs, and otherwise it's *Got away with it*.
- A repeat has another site, task, clock and remark, and other limits. Its job is at least an hour
  longer or shorter, with a home-by time to suit, and its delay can be home in time exactly when the
  original's can. Its lines are new ones of the same kind of weather, as natural and as clear of the
  limits as any other morning's. Each call comes off in as many runs as on the original, and the
  late trip works in as many of each half. Its actual weather is drawn afresh.
- The same call on a repeat is *much surer* or *much less sure* if your confidence moved by 30
  percentage points or more. That isn't shown in green, but still counts as the same call.
- The wave chart ends at most 0.50 m above the boat's limit, and the wind chart at most 4 m/s above
  its limit. A higher line runs off the top, and tracing it still gives its true readings. Every
  limit, and every reading below that ceiling, is on the chart.
- On the report, green means good and red means bad.
- Whatever a colour tells you, you can still tell in high contrast and on the printed report. In
  high contrast, your call and confidence have the theme's highlight, and marks that have a key or a
  named colour keep it. In both, each kind of day in the calendar has its own outline too. The
  report prints without its picture and buttons, and needs no backgrounds.
- A saved queue that can't be read starts again, and a notice says so. The other queues are kept,
  unless the saved text is cut short. Then every queue in that logbook starts again, with the notice.
- The weather is hidden from the screen, and not from someone who reads the page's memory or tries
  the queue in another browser first.

## What's proved

The proofs cover what the page works out. They don't cover what it draws and writes on the screen,
or that anything is saved. So it's only tested that a call or a removal outlasts a reload, and that
your grades stay the same in a later version of the page.

These hold for every input, and their claims are in site/src/rules.

- A trip is called workable exactly when it meets rule 2, which is written out apart from the code.
  A reading that's blamed for a failed trip was over its limit, in the stage that's named.
- The halves have ten runs each, ranked as above, and the buoy reports the one that has the actual
  run. It reports only between a delay and its second call.
- Each call's points and judgment, and a delayed morning's, are as in the rules above. A first
  call's grade comes from that morning's forecast, job and limits alone, and a second call's from
  those and the buoy's report.
- A morning's luck adds up to exactly 0 over its twenty runs, as in rule 8, in old queues too.
- No call is worth more than the one that's named best. Sailing beats staying exactly when it works
  in 14 runs or more, and a delay exactly when it works in 8 or more of at least one half, or in an
  old queue 15 of the twenty. Going is sound exactly when it works in 7 or more of the ten, and
  otherwise standing down is.
- Sailing is never sound if it works in 12 runs or fewer, and nor is a delay in an old queue. A wait
  for the buoy is never sound if you should stand down whatever it reports, and nor is staying when
  a trip works in 16 runs or more.
- Whatever you answer, a morning's weather, points and luck, and which trips would have worked, all
  come from the run that was dealt. They're given out only once the morning has all its calls.
- A queue is dealt from its number, and not from the clock or the browser's random numbers.
- A first call is accepted exactly when it's for the next morning and no morning is waiting for a
  second call. A second is accepted exactly when it's for the morning that's waiting. Neither
  changes a call that's been made.
- Answers are kept in two logbooks, one for the old rules and one for the new. A queue has the old
  rules exactly when all its answers are in the old one, and it has at least one. That each answer
  goes into the right logbook is only tested.
- Putting a tab's unsaved calls together with the saved ones never changes or drops a saved call, or
  changes the rules of its queue. The tab's own calls fill in all that's missing, unless the queue
  was saved under the other rules. Of the removals, just those that the tab couldn't save change.
  The first version's calls fill in the old logbook in the same way. That these are given what's
  really in the storage, and which removals those are, is only tested.
- The first screen's list has exactly the queues that you've begun and not removed. Removing one
  leaves all the others there, in the same order. That the newest comes first, and how the table
  and the big button use the list, are only tested.
- A repeat gives every first call exactly the grade that its original does, under both the old
  rules and the new, and the late trip works in as many runs of each half. Its job has another
  length, and none of its lines is one of the original's, even moved up or down. That a morning's
  second showing is dealt as a repeat, and that the search for its lines ends, are only tested.
- The charts end at most 0.50 m and 4 m/s above their highest limits, and take in every limit and
  every reading below that. A trip that's home in time works in exactly the runs that go neither
  into the red zones nor above them. A run's three peak readings tell the same.
- Each verdict follows the rule above. "Got away with it" always has good luck, and "Unlucky" bad.
- The report's totals are the sums of its mornings, and judgment and luck add up to the points. A
  day is counted as missed by a weak call exactly when it was missed and the morning wasn't sound.
- The finding on confidence follows the rule above, and its figures are right to the nearest tenth.
  You're never faulted if you were within 5 points of the forecast on every call, and the form's
  list of confidences always has one that's that close. Each call is compared with its own chance
  of coming off. That the finding takes in every call you've made is only tested.
- The report counts every repeat that you've answered once, pairs it with an earlier showing of the
  same morning, and says rightly whether your first call changed for the better or the worse, or
  stayed the same with much more or much less confidence.

These hold for every screen, including any that's added later. The claims are in site/src/app.stet
and desk.stet, and rely on Stet's experimental model of how a page runs.

- A screen can get the actual weather only for a queue's finished mornings. It can get the buoy's
  report, which is just the half, only between a delay and its second call. That goes by the calls
  you've made, whether or not they could be saved. No claim would stop a new function in
  rules/queue.stet from giving the weather out.
- A screen writes to the browser's storage only when a call is made or a queue is removed. It's only
  tested that each of those changes nothing that it shouldn't, such as another queue's calls.
- A call is recorded only as the form hands it over, or copied from another logbook when two are put
  together. It's only tested that the form hands over the choice and confidence that you picked, for
  the morning that's showing, when you press the button.
- A queue is removed only after you've said yes to a question, and is put back only after a new call
  in that very queue. It's only tested that the question names the queue that goes, that catching up
  repeats just those changes, and that nothing else undoes a removal.

Sizes and ranges, such as twenty runs and a confidence of at most 100, are checked at run time
wherever the compiler can't prove them, and whenever saved answers are read.

## What's only tested

- All that's drawn and written. One test counts the lines that stay out of the red on each morning
  of a queue, and compares that with the count that's graded. Another measures in Chromium that
  each line and limit lands within its chart, on a morning with no line above the ceiling. On one
  that has some, they keep their true readings and aren't drawn above the chart. Others read back
  the hints and the rules, and check that the weather doesn't show early, and that nothing sets the
  actual run apart between two calls. A script checks the colours of the charts and the report, in
  light and in dark, and that a half fades.
- High contrast and printing. Two scripts read the pixels of the forms, the debrief and the report,
  and a third compares every element with its ordinary look. They use Chromium's emulation of forced
  colours, and not Windows itself, and the print styles with the backgrounds taken away. Real PDFs
  were only looked at by hand.
- The report as it's shown, against mornings that were worked out by hand, and against a plain
  version of the old rules and the new, on generated queues and answers.
- The dealer: that 106 numbers from all over the range deal the ten first showings that they always
  have, and give an old queue's answers the marks that they always had. Also that each run is about
  as likely to be drawn, that every call is best on some morning, and that there are four repeats,
  well spaced, with fresh weather and with other details. On average, their lines are as high, as
  smooth and as near the limits as the originals', and their halves are as far apart.
- When repeats got their originals' halves, all 999,999 queues were dealt once and compared with the
  earlier dealer's. Every search ended, the first showings were the same, and the same trips worked
  in every run. The slowest queue, 866593, opens in about a second and a half, and a typical one in
  a fifth of a second.
- That the breach which a debrief names is the earliest, unless the trip can't be home in time, and
  which kind of slip a weak call is.
- That the keyboard can trace each run as the mouse can, and that every queue you've begun and not
  removed has a link on the first screen.
- Removing from both lists, by mouse, keyboard and finger, and that it outlasts a reload, a killed
  browser, and another tab's calls and removals. With 5,000 queues, it takes about 0.3 s.
- Saving, with reloads, a killed browser, two tabs, a long history, an earlier version's answers, a
  tab that still has the old page, and full or damaged storage. The browser has no lock on its
  storage, so if two tabs answer within a few milliseconds, one answer may be lost, and likewise for
  two removals. A morning whose answer is lost, or couldn't be saved, can be answered again.
- The warning, and catching up, against a plain model of two tabs whose storage fills and empties.
  Also every order of four calls between the very first version and today's page.

## The code

| In site/src | What it has |
|-|-|
| rules/trip, buoy | Whether a trip works, and which half a run is in |
| rules/scoring, second_call, review, luck, report | What a call is worth, and what a morning and a queue add up to |
| rules/patterns, forecaster, setting, twin, disguise, queue | Making up the mornings, and sealing their weather |
| rules/chart, peaks | What the charts take in, and a run's worst readings |
| rules/logbook, removals, catching_up, desk | The answers, which queues are listed, and keeping both in the browser |
| views | The screens, each with its styles and its page tests |

The scripts in site/test need Python. They drive Chromium directly, for what a page test can't do.

Only answers and removals are saved, and the mornings are dealt again from the queue's number. So a
change to what an answer earns would break rule 5. The fingerprints in queue.tests are there to
notice one. A repeat's lines are drawn last, each to end as one run of the original does, so they
don't affect an old queue. But they now decide which half a repeat's actual run is in, and a saved
second call rests on that. If you do change how they're found, deal every queue again, to see that
each search ends.

Old queues stay under the key `logbook`, and the others are under `logbook-with-buoy`. So a tab that
still has the old page can carry on with an old queue, and can't touch a new one's answers. If it
starts a queue that you've already begun with the buoy, its answers to that are ignored. The very
first version saves in another storage area, which is always read too, and it can't see a newer
page's calls. If both play on in the same queue, the calls made on the newer page stand. The first
version's calls for those mornings are ignored, with no warning, and its later ones are kept. The
removed queues' numbers are under `removed-queues`, which an earlier version of the page neither
reads nor writes. So such a tab lists them until it's reloaded, and can't undo a removal.

The page uses Stet's look, tabs, dialog, tooltips, icons and data table. The charts are its own,
since Stet has no part for them. The halves are picked with the look's segmented buttons, since they
only fade lines and have no panels as tabs do. It leaves out shortcuts, because a call is two radio
groups and a button, which already work from the keyboard, and toasts, because one of its notices
belongs beside the button that causes it, and another has to stay. The warning of a failed save has
to show just once and go when all is saved, and a page can't take a plain toast down.
