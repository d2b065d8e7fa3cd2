import test_tabs { BrowserTab, css }
import ../testing/playing { call_again, delay, make_call, open_morning }
import ../testing/saved { sailed, save_answers }

with test_tabs

// These are the halves of queue 1's morning 2.
const calmer: List<Int> = [4, 5, 6, 9, 10, 11, 12, 14, 15, 16]
const rougher: List<Int> = [1, 2, 3, 7, 8, 13, 17, 18, 19, 20]

fn expect_faded(tab: BrowserTab, runs: [Int]) {
  for part in [".plot-waves .run", ".plot-wind .run", ".runs label"] {
    expect List
        .filled_by(20, run => run + 1)
        .filter(run => tab.count(css("{part}.is-faded:nth-of-type({run})")) == 1)
      == runs
  }
}

test "before her first call, she can pick out either half on both charts" {
  set_time_limit(120s)
  tab = open_morning(2)
  expect_faded(tab, [])
  tab.click("Calmer half")
  expect_faded(tab, rougher)
  tab.click("Rougher half")
  expect_faded(tab, calmer)
  tab.click("All twenty")
  expect_faded(tab, [])
}

test "the buoy's report fades the other ten runs, whatever she had picked" {
  set_time_limit(120s)
  tab = open_morning(2)
  tab.click(each("All twenty", "Calmer half", "Rougher half"))
  delay(tab, 50)
  expect_faded(tab, calmer)
  expect tab.is_disabled("Calmer half") and tab.is_disabled("All twenty")
  tab.reload()
  expect_faded(tab, calmer)
  call_again(tab, :stand_down, 90)
  expect_faded(tab, calmer)
  tab.click("Calmer half")
  expect_faded(tab, rougher)
  tab.click("Next morning")
  expect_faded(tab, [])
}

test "between her calls, nothing sets the actual run apart from the other nine" {
  set_time_limit(120s)
  tab = open_morning(2)
  sea = tab.attribute(css(".swell.front"), "style")
  delay(tab, 50)
  for (part, attributes) in [
    (".plot-waves .run", ["class", "style"]),
    (".plot-wind .run", ["class", "style"]),
    (".runs label", ["class", "data-outcome"]),
  ] {
    for name in attributes {
      looks = rougher.map(run => tab.attribute(css("{part}:nth-of-type({run})"), name))
      expect looks.all(look => look == looks[0])
    }
  }

  for run in rougher { expect tab.is_visible("Run {run}") }
  expect tab.count(css(".bold, .halo, .alarm, .instruments")) == 0
  expect tab.attribute(css(".swell.front"), "style") == sea
  call_again(tab, :go, 50)
  expect tab.texts(css(".is-actual")) == ["13"]
}

test "while she's waiting on the buoy, an earlier morning still has its debrief and both halves" {
  set_time_limit(120s)
  tab = open_morning(1)
  make_call(tab, :sail, 80)
  tab.click("Next morning")
  delay(tab, 50)
  tab.click("Morning 1, sound")
  expect tab.texts(css(".debrief h2")) == ["The best call", "Earned"]
  expect tab.attribute("Leaving 06:00", "aria-selected") == "true"
  expect tab.attribute("All twenty", "aria-pressed") == "true"
  expect_faded(tab, [])
  expect tab.is_enabled("Calmer half") and tab.is_enabled("Rougher half")
  tab.click("Morning 2, unanswered")
  expect tab.is_visible("The buoy reports the rougher half")
}

test "an old queue has no halves to pick" {
  tab = open_morning(1)
  expect tab.is_visible("Calmer half")
  tab.click("Calmer half")
  save_answers(tab, [sailed], book: :before_buoy)
  expect not tab.is_visible("Calmer half")
  expect_faded(tab, [])
}
