# Sail or Stay Ashore

A practice queue of morning weather calls for offshore wind crews, which tells judgment from luck.

Each of 14 made-up mornings shows twenty runs of a wave and wind forecast, a job and the crew's
limits. You choose to **sail**, **delay** three hours or **stay** ashore, and say how sure you are.
The call is graded on the forecast, and then the day plays out. The report shows your
overconfidence, the working days that you missed, and whether you answered four disguised repeats
consistently. Answers stay in your browser, and a friend who opens the same queue number gets the
same mornings and the same weather. It's for practice, and not for planning real work at sea.

    stet run --watch    # serves it at http://127.0.0.1:8080
    stet prove          # proves the claims
    stet test           # runs the tests, some of them in Chromium
    stet release        # writes the site to site/dist

It's written in Stet, whose pages are experimental, and has been tried only in Chromium. It needs no
server of its own, but its host has to answer every address with index.html.

## The rules

1. **A call is graded only on what was shown before it.** A workable trip earns 100 points, or 80
   after a delay. A failed trip costs 200, and staying scores 0. *Judgment* is a call's average over
   the twenty runs, and *luck* is the rest of its points. A call is *sound* if its judgment is
   within 15 points of the best call's.
2. **A trip is workable only if both transfers, the job and the trip home fit within the limits.**
   The waves must be within the boat's limit throughout, and within the transfer limit for both
   transfers. The wind must be within its limit from the first transfer to the second, and the crew
   must be home in time. A reading that equals its limit is allowed.
3. **The actual weather is fixed before you answer.** It's one of the twenty runs, drawn when the
   queue is dealt. A call is final, and the mornings come in order.

The brief left these open:

- Real weather can fall outside a forecast, but here it never does, so the odds shown are exact.
- A delay brings no fresh forecast.
- Confidence is the chance that the call *comes off*: that its trip is workable, or for staying,
  that neither trip is. It scores no points, and is stated in tens from 10% to 100%.
- The report calls you *overconfident* if your average confidence is more than 5 percentage points
  above the forecast's average chance for your calls, and *underconfident* if it's more than 5 below.
  Otherwise you're *right on average, but typically out* if your confidence is more than 15 points
  from that morning's chance on average, in either direction, and if not, you *matched the forecast*.
  The finding uses exact averages, which are then shown to the nearest tenth.
- A day is *missed* if a trip would have worked and the job wasn't done.
- A repeat has another site, task, clock and remark, with its readings and limits shifted together.
  Its actual weather is drawn afresh.
- The weather is hidden from the screen, and not from someone who reads the page's memory or tries
  the queue in another browser first.

## What's proved

These hold for every input. The claims are in site/src/rules.

- A trip is called workable exactly when it meets rule 2, which is written out apart from the code.
- A call's points and its judgment are as in rule 1, and its grade comes from that morning's
  forecast, job and limits alone.
- No call is worth more than the one that's named best. A trip that works in 12 runs or fewer is
  never sound, and nor is staying when a trip works in 16 or more.
- Whatever you answer, the weather that's scored is the run that was dealt. A morning has a review
  only once it has an answer.
- Recording an answer succeeds only for the next unanswered morning, and changes no other answer.
- A repeat gives every call exactly the grade that its original does.
- A run's three peak readings, with the time to be home by, decide whether its trip is workable.
- Judgment and luck add up to the points. A day is counted as missed by a weak call exactly when it
  was missed and the call wasn't sound.

## What's only tested

- All that's drawn. One test counts the lines that stay out of the red on each morning of a queue,
  and compares that with the count that's graded. Others check that the weather doesn't show early,
  and compare the report with a fortnight that was worked out by hand.
- The dealer: that a number always deals the same queue, that each run is about as likely to be
  drawn, that every call is best on some morning, and that there are four repeats, well spaced.
- The calibration figures, finding the repeats for the report, and which breach a debrief names.
- Saving, with reloads, two tabs, and full or damaged storage. The browser has no lock on its
  storage, so if two tabs answer within a few milliseconds, one answer may be lost.

## The code

| In site/src | What it has |
|-|-|
| rules/trip, scoring, review, report | Whether a trip works, what a call is worth, and what a queue adds up to |
| rules/patterns, forecaster, setting, disguise, queue | Making up the mornings, and sealing their weather |
| rules/logbook, desk | The answers, and keeping them in the browser |
| views | The screens, each with its styles and its page tests |

Only answers are saved, and the mornings are dealt again from the queue's number. So a change to
what a number deals needs a new storage key in desk.stet. A test of queue 1 is there to notice one.

The page uses Stet's look, tabs, dialog, tooltips, icons and data table. The charts are its own,
since Stet has no part for them. It leaves out shortcuts, because a call is two radio groups and a
button, which already work from the keyboard, and toasts, because its one notice belongs beside the
button that causes it.
