// A fortnight of mornings. A queue's number fixes all of it, the actual weather included.
import random { Rng }
import ./briefing { Briefing, RunIndex, run_count }
import ./buoy { Half, half_of }
import ./disguise { Disguise }
import ./forecaster { Day, Recipe, make_day }
import ./likeness {
  differs_from_its_disguise, has_same_halves, has_same_support, is_another_picture,
  is_same_decision, is_same_picture, same_odds_make_the_same_decision,
}
import ./logbook { Progress }
import ./patterns { Pattern }
import ./review { Review }
import ./scoring { Call, Rules, grade }
import ./setting { Setting, pick, setting_for }
import ./trip { Departure }
import ./twin { make_twin }

pub const queue_length = 14
const repeat_count = 4

// A repeat comes at least this many mornings after its original.
const repeat_gap = 4

pub type QueueNumber = Int where 1 <= it <= 999_999, "Enter a number from 1 to 999999."
pub type MorningIndex = Int where 0 <= it < queue_length

// What she's shown before she answers. A morning and its repeat have the same `puzzle`.
pub data Morning { puzzle: Int, setting: Setting, briefing: Briefing }

type Sealed { morning: Morning, actual_run: RunIndex, is_repeat: Bool }

spec fn Sealed.is_repeat_of(self, original: Sealed) -> Bool {
  @is_repeat and not original.is_repeat and @morning.puzzle == original.morning.puzzle
}

pub type Queue { pub readonly number: QueueNumber, sealed: List<Sealed> }
  where sealed.size == queue_length
  // A repeat is the same decision as its original.
  claim every a in @sealed {
    every b in @sealed {
      if a.morning.puzzle == b.morning.puzzle {
        is_same_decision(a.morning.briefing, b.morning.briefing)
      }
    }
  }
  // A repeat has neither its original's job length nor any of its lines.
  claim every original in @sealed {
    every repeat in @sealed {
      if repeat.is_repeat_of(original) {
        is_another_picture(repeat.morning.briefing, original.morning.briefing)
      }
    }
  }

pub fn Queue.morning(self, index: MorningIndex) -> Morning { @sealed[index].morning }

// This is the only way for another file to learn the actual weather, and it takes all of a
// morning's calls.
pub fn Queue.reviews(self, progress: Progress) -> List<Review> {
  claim result.size == progress.finished()
  claim every index, review in result {
    review.number == index + 1
      and review.morning == @morning(index)
      and review.rules == progress.rules
      and review.answer == progress.answers[index]
  }

  // Whatever she answers, the weather that's shown and scored is the one that was dealt.
  claim every index, review in result {
    dealt = @sealed[index]
    review.actual_run == dealt.actual_run
      and review.is_scored_on(dealt.morning.briefing.runs[dealt.actual_run])
  }

  // Whatever the weather, the grade comes from the briefing that she saw and the call she made.
  claim every index, review in result {
    review.grade == grade(@morning(index).briefing, progress.rules, progress.answers[index].call)
  }

  List.filled_by(progress.finished(), index => {
    Sealed { morning, actual_run, .. } = @sealed[index]
    Review(index + 1, morning, progress.rules, progress.answers[index], actual_run)
  })
}

// This is all that another file can learn of a morning's weather between her two calls.
pub fn Queue.buoy_report(self, progress: Progress) -> Half? {
  claim (result is not none) == progress.is_waiting()
  claim if result is some(half) {
    dealt = @sealed[progress.finished()]
    half.runs(dealt.morning.briefing).has(dealt.actual_run)
  }

  if not progress.is_waiting() { return none }
  Sealed { morning, actual_run, .. } = @sealed[progress.finished()]
  half_of(morning.briefing, actual_run)
}

// Every queue has one day from each row, so it has easy calls and close ones of every sort.
table Lesson            | patterns: List<Pattern>    | departure: Departure | fewest: Int | most: Int {
  fine_day              | [:swell, :squall]          | :early               | 19          | 20
  beat_the_sea          | [:building]                | :early               | 16          | 18
  beat_the_evening      | [:evening_gale, :squall]   | :early               | 15          | 18
  close_call            | [:swell, :building]        | :early               | 12          | 15
  wait_for_the_sea      | [:easing]                  | :late                | 17          | 19
  wait_for_the_wind     | [:morning_wind]            | :late                | 16          | 19
  waiting_is_not_enough | [:easing, :morning_wind]   | :late                | 9           | 12
  no_way_home           | [:building, :evening_gale] | :early               | 7           | 11
  too_windy_to_work     | [:squall]                  | :early               | 4           | 11
  no_time_to_wait       | [:easing, :morning_wind]   | :early               | 4           | 9
}

// An undisguised day. Its first showing has this look, and a repeat has the next.
data Puzzle { day: Day, look: Int }

pub fn deal(number: QueueNumber) -> Queue {
  claim result.number == number

  // Every draw comes from the whole of that number, and from nothing else.
  claim before random.new(seed) { seed == number }
  claim never uses Random
  claim never uses Clock

  var rng = random.new(number)
  var lessons = Lesson.all.map(lesson => lesson)
  rng.shuffle(edit lessons)

  // Looks that are 13 apart give each puzzle a different task.
  first_look = rng.below(1_000_000)
  puzzles =
    List.filled_by(lessons.size, id => make_puzzle(lessons[id], first_look + 13 * id, edit rng))

  order = running_order(puzzles.size, edit rng)

  // A repeat gets a draw of its own, so remembering the weather doesn't help. Saved answers rest on
  // these draws, so they all come before the search for any repeat's lines.
  draws = List.filled_by(order.size, _ => (rng.below(run_count), rng.below(run_count)))

  originals = List.filled_by(puzzles.size, id => {
    index = order.find((id, 0)) else panic("every puzzle is in the order")
    show_first(puzzles[id], draws[index].0)
  })

  var sealed = List<Sealed>()
  for index, (id, showing) in order {
    invariant every day in sealed {
      0 <= day.morning.puzzle < puzzles.size
        and has_same_support(day.morning.briefing, puzzles[day.morning.puzzle].day.briefing)
    }

    invariant every day in sealed {
      has_same_halves(day.morning.briefing, originals[day.morning.puzzle])
    }

    invariant every day in sealed {
      (shown, source) = (day.morning.briefing, puzzles[day.morning.puzzle].day.briefing)
      if day.is_repeat { is_another_picture(shown, source) } else { is_same_picture(shown, source) }
    }

    (first_run, actual_run) = draws[index]
    briefing = if showing == 0 {
      originals[id]
    } else {
      show_again(puzzles[id], originals[id], first_run, edit rng)
    }

    setting = setting_for(puzzles[id].look + showing, puzzles[id].day.pattern)
    morning = Morning { puzzle: id, setting, briefing }
    sealed.push(Sealed { morning, actual_run, is_repeat: showing != 0 })
  }

  prove every original in sealed {
    every repeat in sealed {
      if repeat.is_repeat_of(original) {
        is_another_picture(repeat.morning.briefing, original.morning.briefing)
      }
    }
  } by {
    differs_from_its_disguise(
      repeat.morning.briefing,
      original.morning.briefing,
      puzzles[original.morning.puzzle].day.briefing,
    )
  }

  prove every a in sealed {
    every b in sealed {
      if a.morning.puzzle == b.morning.puzzle {
        is_same_decision(a.morning.briefing, b.morning.briefing)
      }
    }
  } by {
    same_odds_make_the_same_decision(a.morning.briefing, b.morning.briefing)
  }

  Queue { number, sealed }
}

fn make_puzzle(lesson: Lesson, look: Int, edit rng: Rng) -> Puzzle {
  recipe = Recipe {
    pattern: lesson.patterns[rng.below(lesson.patterns.size)],
    departure: lesson.departure,
    workable: lesson.fewest + rng.below(lesson.most - lesson.fewest + 1),
    is_short_shift: lesson == :no_time_to_wait,
  }

  Puzzle { day: make_day(recipe, edit rng), look }
}

// Lists each morning's puzzle, with 0 for its first showing or 1 for its repeat.
fn running_order(puzzle_count: Size, edit rng: Rng) -> List<(Int, Int)> {
  var order = List.filled_by(puzzle_count, id => (id, 0))
  early_enough = List.filled_by(puzzle_count - repeat_gap + 1, id => id)
  for id in rng.sample(early_enough, repeat_count) {
    earliest = (order.find((id, 0)) else panic("every puzzle is in the order")) + repeat_gap
    order.insert(earliest + rng.below(order.size - earliest + 1), (id, 1))
  }

  order
}

fn disguise_for(look: Int, first_run: RunIndex) -> Disguise {
  Disguise {
    extra_waves: pick([0, 25, 50, 25], look),
    extra_wind: pick([0, 20, 40], look),
    first_run,
  }
}

fn show_first(puzzle: Puzzle, first_run: RunIndex) -> Briefing {
  claim is_same_picture(result, puzzle.day.briefing)
  claim has_same_support(result, puzzle.day.briefing)

  disguise_for(puzzle.look, first_run).apply(puzzle.day.briefing)
}

// A tie at the buoy goes by the runs' numbers, which a disguise changes. So the halves that have
// to match are those of the two mornings as she sees them.
fn show_again(puzzle: Puzzle, original: Briefing, first_run: RunIndex, edit rng: Rng) -> Briefing {
  claim is_another_picture(result, puzzle.day.briefing)
  claim has_same_support(result, puzzle.day.briefing)
  claim has_same_halves(result, original)

  disguise = disguise_for(puzzle.look + 1, first_run)
  loop {
    repeat = disguise.apply(make_twin(puzzle.day, Half.calmer.workable_runs(original), edit rng))
    if has_same_halves(repeat, original) { return repeat }
  }
}
