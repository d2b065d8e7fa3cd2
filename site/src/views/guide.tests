import test_tabs { css, open_tab }
import ../rules/scoring { Call, close_call_margin, failed_trip_cost }
import ../rules/second_call { stand_down_cost }
import ../testing/saved { sailed, save_answers }

with test_tabs

test "the rules on the page are those that a call is graded by" {
  tab = open_tab("/")
  tab.click("The rules")
  for sentence in [
    "The waves must be within the boat's limit all the way, and within a lower one for both transfers.",
    "The wind must be within its limit from the first transfer to the second, and the crew must be home in time.",
    "Touching a limit is allowed.",
    "The forecast has {run_count} runs.",
    "A delay waits three hours. The ten runs with the lowest waves at that hour are the calmer half, with a tie going to the lower number",
    "The buoy reports which half the weather is in, and you make a second call, to go or to stand down.",
    "Standing down costs {stand_down_cost}.",
    "A workable trip earns {Call.sail.reward}, or {Call.delay.reward} after a delay.",
    "A trip that fails costs {failed_trip_cost}, and staying ashore scores 0.",
    "So sailing beats staying if it works in 14 of the 20 runs, and a delay needs 8 of the 10 in at least one half.",
    "After the buoy's report, going needs 7 of the 10 left.",
    "A second call is judged on the ten runs left, and only the better one is sound.",
    "A delay's judgment is the average of the two halves' better second calls.",
    "A delay comes off if the late trip is workable, and standing down if it isn't.",
    "Judgment is what your call scores on average over all {run_count} runs, and luck is the rest.",
    "A call is sound if its judgment is within {close_call_margin} points of the best call's.",
    "A trip comes off if it's workable, and staying comes off if neither trip is.",
  ] {
    expect tab.has_text(css(".guide"), sentence)
  }

  expect not tab.has_text(css(".guide"), "commits the crew")
}

test "an old queue's pages have the old rules" {
  tab = open_tab(each("/queues/1/mornings/2", "/queues/1/report"))
  save_answers(tab, [sailed], book: :before_buoy)
  tab.click("The rules")
  for sentence in [
    "It commits the crew to leaving three hours later.",
    "So sailing beats staying if it works in 14 of the 20 runs, and a delay needs 15.",
  ] {
    expect tab.has_text(css(".guide"), sentence)
  }

  for word in ["buoy", "tanding down", "second call"] {
    expect not tab.has_text(css(".guide"), word)
  }
}
