import test_tabs { css, open_tab }
import ../rules/scoring { Call, close_call_margin, failed_trip_cost }

with test_tabs

test "the rules on the page are those that a call is graded by" {
  tab = open_tab("/")
  tab.click("The rules")
  for sentence in [
    "The waves must be within the boat's limit all the way, and within a lower one for both transfers.",
    "The wind must be within its limit from the first transfer to the second, and the crew must be home in time.",
    "Touching a limit is allowed.",
    "The forecast has {run_count} runs.",
    "It commits the crew to leaving three hours later.",
    "A workable trip earns {Call.sail.reward}, or {Call.delay.reward} after a delay.",
    "A trip that fails costs {failed_trip_cost}, and staying ashore scores 0.",
    "So sailing beats staying if it works in 14 of the 20 runs, and a delay needs 15.",
    "Judgment is what your call scores on average over all {run_count} runs, and luck is the rest.",
    "A call is sound if its judgment is within {close_call_margin} points of the best call's.",
    "A trip comes off if it's workable, and staying comes off if neither trip is.",
  ] {
    expect tab.has_text(css(".guide"), sentence)
  }
}
