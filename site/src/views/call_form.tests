import test_tabs { BrowserTab, css, open_tab, role }
import ../testing/playing { call_again, delay, make_call, open_morning }
import ../testing/saved { logbook_text, sailed, save_answers, saved_text }

with test_tabs

test "a call can't be made without a confidence, which is asked again if the call changes" {
  tab = open_tab("/queues/1/mornings/1")
  expect tab.is_disabled("Make the call") and tab.is_disabled("80%")
  tab.click("Sail at 06:00")
  expect tab.is_visible("How sure are you that the 06:00 trip works?")
  expect tab.is_disabled("Make the call")
  tab.click("80%")
  expect not tab.is_disabled("Make the call")
  tab.click("Stay ashore")
  expect tab.is_visible("How sure are you that neither trip works?")
  expect tab.is_disabled("Make the call") and not tab.is_checked("80%")
}

test "the stakes are shown before she answers" {
  expect open_tab("/queues/1/mornings/1").texts(css(".call small")) == [
    "+100 if it's workable, −200 if not",
    "Hear the buoy, then go for +80 or −200, or stand down for −20",
    "0 points, whatever the weather",
  ]
}

test "the hint beside the call gives the rule of thumb" {
  expect open_tab("/queues/1/mornings/1").texts(css(".calls .hint"))
    == ["Sailing pays if 14 of the 20 runs work. A delay needs 8 of the 10 in at least one half."]
}

// Says for each call whether she's told that it can be the best at 50%.
fn is_best_at_evens(tab: BrowserTab) -> List<Bool> {
  [1, 2, 3].map(call => {
    tab.click(css(".call:nth-of-type({call}) input"))
    tab.is_visible("This can be the best call even at 50%.")
  })
}

test "she's told that staying or delaying can be the best call even at 50%" {
  expect is_best_at_evens(open_morning(1)) == [false, true, true]
}

test "an old queue has the old stakes and hint, and its delay is never the best at 50%" {
  tab = open_tab("/queues/1/mornings/2")
  save_answers(tab, [sailed], book: :before_buoy)
  expect tab.texts(css(".call small"))[1] == "+80 if it's workable, −200 if not"
  expect tab.texts(css(".calls .hint"))
    == ["Sailing pays if 14 of the 20 runs work. A delay needs 15."]
  expect is_best_at_evens(tab) == [false, false, true]
}

test "the question about confidence names the trip that was chosen" {
  tab = open_tab("/queues/1/mornings/1")
  tab.click("Delay to 09:00")
  expect tab.is_visible("How sure are you that the 09:00 trip works?")
}

test "choosing a trip shows it on the charts, and looking at the other doesn't change the choice" {
  tab = open_tab("/queues/1/mornings/1")
  tab.click("Delay to 09:00")
  expect tab.texts(css(".leg-trip_out")) == ["Out 09:00 to 11:00"]
  tab.click("Leaving 06:00")
  expect tab.is_checked("Delay to 09:00")
  tab.click("50%")
  tab.click("Make the call")
  expect tab.texts(css(".leg-trip_out")) == ["Out 09:00 to 11:00"]
}

test "a call is final, after a reload and in a tab that was left half filled" {
  (tab, other) = (open_tab("/queues/1/mornings/1"), open_tab("/queues/1/mornings/1"))
  other.click("Stay ashore")
  make_call(tab, :sail, 80)
  tab.reload()
  expect tab.count(css("form")) == 0 and other.count(css("form")) == 0
  expect saved_text(other, :with_buoy) == logbook_text([(1, [sailed])])
}

test "a later morning can't be seen before its turn" {
  tab = open_tab("/queues/1/mornings/2")
  expect tab.count(css(".run")) == 0
  tab.click("Go to morning 1")
  make_call(tab, :sail, 80)
  tab.visit("/queues/1/mornings/2")
  expect tab.count(css(".run")) == 40 and tab.is_disabled("Make the call")
}

// A trip works in every run of this morning.
test "she can say that a call has no chance, and isn't then called overconfident" {
  tab = open_tab("/queues/8/mornings/1")
  make_call(tab, :stay, 0)
  expect tab.is_visible("You were 0% sure, and the forecast gave it 0%.")
  tab.click("Report")
  expect tab.texts(css("#confidence h2")) == ["Your confidence matched the forecast"]
}

test "a delay brings the buoy's report, and a second call with a confidence of its own" {
  tab = open_morning(2)
  delay(tab, 50)
  expect tab.is_focused(css("#buoy")) and tab.is_visible("The buoy reports the rougher half")
  expect tab.texts(css(".call strong")) == ["Go at 10:00", "Stand down"]
  expect tab.texts(css(".call small"))
    == ["+80 if it's workable, −200 if not", "−20 points, whatever the weather"]
  expect tab.texts(css(".calls .hint")) == ["Going pays if 7 of the 10 runs left work."]
  expect tab.is_disabled("Make the call") and not tab.is_checked("50%")
  tab.click("Go at 10:00")
  expect tab.is_visible("How sure are you that the 10:00 trip works?")
  tab.click("80%")
  tab.click("Stand down")
  expect tab.is_visible("How sure are you that the 10:00 trip would fail?")
  expect tab.is_disabled("Make the call") and not tab.is_checked("80%")
}

test "until the second call, there's no grade, no report and no next morning" {
  tab = open_morning(2)
  delay(tab, 50)
  expect tab.count(css(".debrief, .actual, .is-playing, .is-failing, [data-outcome]")) == 0
  tab.click("Report")
  expect tab.texts(css("#log .row-link")) == ["Morning 1"] and tab.count(css(".gauge")) == 1
  tab.visit("/queues/1/mornings/3")
  expect tab.is_visible("That morning hasn't dawned yet")
  tab.click("Go to morning 2")
  tab.reload()
  expect tab.is_visible("The buoy reports the rougher half")
  expect tab.texts(css(".call strong")) == ["Go at 10:00", "Stand down"]
  expect tab.attribute("Leaving 10:00", "aria-selected") == "true"
  call_again(tab, :stand_down, 90)
  expect tab.is_focused(css(".debrief")) and tab.is_visible("Next morning")
}
