// Shows that luck is only luck: over a morning's twenty runs, it adds up to nothing.
import ./briefing { Briefing }
import ./buoy { Half, the_halves_split_the_runs }
import ./review { Review }
import ./scoring { Call, Rules }
import ./second_call { SecondCall, best_second_call }

// How she plays a morning: her first call, and her reply to each report from the buoy.
pub data Plan { first: Call, if_calmer: SecondCall, if_rougher: SecondCall }

spec fn Plan.reply(self, half: Half) -> SecondCall {
  if half == :calmer { @if_calmer } else { @if_rougher }
}

// `days` is one morning, played by one plan, with each run in turn as the actual weather.
spec fn is_played_on_every_run(
  days: [Review],
  briefing: Briefing,
  rules: Rules,
  plan: Plan,
) -> Bool {
  days.size == 20 and every run, day in days {
    day.actual_run == run
      and identical(day.morning.briefing, briefing)
      and day.rules == rules
      and day.answer.call == plan.first
      and if day.second is some(second) { second.call == plan.reply(second.half) }
  }
}

pub proof fn luck_averages_zero(days: [Review], briefing: Briefing, rules: Rules, plan: Plan) {
  require is_played_on_every_run(days, briefing, rules, plan)
  claim days.sum(day => day.luck()) == 0

  if plan.first.waits_for_buoy(rules) {
    (calmer, rougher) = (Half.calmer.runs(briefing), Half.rougher.runs(briefing))
    the_halves_split_the_runs(briefing)
    prove range_list(0, 20).map(run => days[run]) == days
    permutation_map(calmer + rougher, range_list(0, 20), run => days[run])
    prove is_permutation(calmer.map(run => days[run]) + rougher.map(run => days[run]), days)
    luck_in_half(days, briefing, plan, :calmer)
    luck_in_half(days, briefing, plan, :rougher)
  } else {
    points = briefing.runs.map(run => plan.first.points(briefing.job, run))
    luck_is_the_rest(days, points, plan.first.worth(briefing, rules))
  }
}

proof fn luck_is_the_rest(days: [Review], points: [Int], judgment: Int) {
  require days.size == points.size
  require every index, day in days { day.luck() == points[index] - judgment }
  claim days.sum(day => day.luck()) == points.sum() - points.size * judgment

  if days.size > 0 { luck_is_the_rest(days[1..], points[1..], judgment) }
}

// Whatever she replies, a half's luck is how much better it is than the delay's average.
proof fn luck_in_half(days: [Review], briefing: Briefing, plan: Plan, half: Half) {
  require is_played_on_every_run(days, briefing, :with_buoy, plan), plan.first == :delay

  spec best = best_second_call(briefing, half).worth(briefing, half)
  spec delay = Call.delay.worth(briefing, :with_buoy)
  claim half.runs(briefing).map(run => days[run]).sum(day => day.luck()) == 10 * (best - delay)

  the_halves_split_the_runs(briefing)
  reply = plan.reply(half)
  judgment = delay - (best - reply.worth(briefing, half))
  prove every run in half.runs(briefing) { days[run].second?.half == half }
  prove every run in half.runs(briefing) { days[run].judgment() == judgment }

  points = half.weathers(briefing).map(run => reply.points(briefing.job, run))
  luck_is_the_rest(half.runs(briefing).map(run => days[run]), points, judgment)
}
