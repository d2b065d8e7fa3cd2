// Deals a queue. Its number fixes all of it, the actual weather included, and saved answers rest on
// that. So no draw may be added, dropped or moved.
import random { Rng }
import ./briefing { Briefing, RunIndex, run_count }
import ./buoy { Half }
import ./disguise { Disguise }
import ./forecaster { Day, Recipe, make_day }
import ./likeness {
  differs_from_its_disguise, has_same_halves, has_same_support, is_another_picture,
  is_same_decision, is_same_picture, same_odds_make_the_same_decision,
}
import ./patterns { Pattern }
import ./queue {
  Morning, Queue, QueueNumber, Sealed, repeats_are_other_pictures, repeats_are_the_same_decisions,
}
import ./setting { pick, setting_for }
import ./trip { Departure }
import ./twin { make_twin }

const repeat_count = 4

// A repeat comes at least this many mornings after its original.
const repeat_gap = 4

// Every queue has one day from each row, so it has easy calls and close ones of every sort.
table Lesson            | patterns: List<Pattern>    | departure: Departure | fewest: Int | most: Int {
  fine_day              | [:swell, :squall]          | :early               | 19          | 20
  beat_the_sea          | [:building]                | :early               | 16          | 18
  beat_the_evening      | [:evening_gale, :squall]   | :early               | 15          | 18
  close_call            | [:swell, :building]        | :early               | 12          | 15
  wait_for_the_sea      | [:easing]                  | :late                | 17          | 19
  wait_for_the_wind     | [:morning_wind]            | :late                | 16          | 19
  waiting_is_not_enough | [:easing, :morning_wind]   | :late                | 9           | 12
  no_way_home           | [:building, :evening_gale] | :early               | 7           | 11
  too_windy_to_work     | [:squall]                  | :early               | 4           | 11
  no_time_to_wait       | [:easing, :morning_wind]   | :early               | 4           | 9
}

// An undisguised day.
data Puzzle { day: Day, look: Int }

// Its first showing has its own look, and a repeat has the next.
fn Puzzle.look_for(self, is_repeat: Bool) -> Int {
  if is_repeat { @look + 1 } else { @look }
}

// A place in the running order.
data Showing { puzzle: Int, is_repeat: Bool }

// What's drawn for each showing: the run that its disguise numbers first, and the actual weather.
data Draw { first_run: RunIndex, actual_run: RunIndex }

pub fn deal(number: QueueNumber) -> Queue {
  claim result.number == number

  // Every draw comes from the whole of that number, and from nothing else.
  claim before random.new(seed) { seed == number }
  claim never uses Random
  claim never uses Clock

  var rng = random.new(number)
  puzzles = make_puzzles(edit rng)
  order = running_order(puzzles.size, edit rng)

  // A repeat gets a draw of its own, so remembering the weather doesn't help. Saved answers rest on
  // these draws, so they all come before the search for any repeat's lines.
  draws = List.filled_by(order.size, _ => make_draw(edit rng))
  originals = List.filled_by(
    puzzles.size,
    id => show_first(puzzles[id], draws[first_showing(order, id)].first_run),
  )

  var sealed = List<Sealed>()
  for index, showing in order {
    invariant all_come_from(sealed, puzzles, originals)

    id = showing.puzzle
    sealed.push(seal(showing, puzzles[id], originals[id], draws[index], edit rng))
  }

  proof repeats_are_fair(sealed, puzzles, originals)
  Queue(number, sealed)
}

fn make_puzzles(edit rng: Rng) -> List<Puzzle> {
  var lessons = Lesson.all.map(lesson => lesson)
  rng.shuffle(edit lessons)

  // Looks that are 13 apart give each puzzle a different task.
  first_look = rng.below(1_000_000)
  List.filled_by(lessons.size, id => make_puzzle(lessons[id], first_look + 13 * id, edit rng))
}

fn make_puzzle(lesson: Lesson, look: Int, edit rng: Rng) -> Puzzle {
  recipe = Recipe {
    pattern: lesson.patterns[rng.below(lesson.patterns.size)],
    departure: lesson.departure,
    workable: lesson.fewest + rng.below(lesson.most - lesson.fewest + 1),
    is_short_shift: lesson == :no_time_to_wait,
  }

  Puzzle { day: make_day(recipe, edit rng), look }
}

fn running_order(puzzle_count: Size, edit rng: Rng) -> List<Showing> {
  var order = List.filled_by(puzzle_count, id => Showing { puzzle: id, is_repeat: false })
  early_enough = List.filled_by(puzzle_count - repeat_gap + 1, id => id)
  for id in rng.sample(early_enough, repeat_count) {
    earliest = first_showing(order, id) + repeat_gap
    index = earliest + rng.below(order.size - earliest + 1)
    order.insert(index, Showing { puzzle: id, is_repeat: true })
  }

  order
}

fn first_showing(order: [Showing], puzzle: Int) -> Int {
  order.find(Showing { puzzle, is_repeat: false }) else panic("every puzzle is in the order")
}

fn make_draw(edit rng: Rng) -> Draw {
  Draw { first_run: rng.below(run_count), actual_run: rng.below(run_count) }
}

// `original` is the puzzle as it's first shown.
fn seal(showing: Showing, puzzle: Puzzle, original: Briefing, draw: Draw, edit rng: Rng) -> Sealed {
  proved require is_same_picture(original, puzzle.day.briefing)
    and has_same_support(original, puzzle.day.briefing)
  claim result.morning.puzzle == showing.puzzle and comes_from(result, puzzle, original)

  briefing = if showing.is_repeat {
    show_again(puzzle, original, draw.first_run, edit rng)
  } else {
    original
  }

  setting = setting_for(puzzle.look_for(is_repeat: showing.is_repeat), puzzle.day.pattern)
  Sealed(Morning { puzzle: showing.puzzle, setting, briefing }, showing.is_repeat, draw.actual_run)
}

fn disguise_for(look: Int, first_run: RunIndex) -> Disguise {
  Disguise {
    extra_waves: pick([0, 25, 50, 25], look),
    extra_wind: pick([0, 20, 40], look),
    first_run,
  }
}

fn show_first(puzzle: Puzzle, first_run: RunIndex) -> Briefing {
  claim is_same_picture(result, puzzle.day.briefing)
  claim has_same_support(result, puzzle.day.briefing)

  disguise_for(puzzle.look_for(is_repeat: false), first_run).apply(puzzle.day.briefing)
}

// A tie at the buoy goes by the runs' numbers, which a disguise changes. So the halves that have
// to match are those of the two mornings as she sees them.
fn show_again(puzzle: Puzzle, original: Briefing, first_run: RunIndex, edit rng: Rng) -> Briefing {
  claim is_another_picture(result, puzzle.day.briefing)
  claim has_same_support(result, puzzle.day.briefing)
  claim has_same_halves(result, original)

  disguise = disguise_for(puzzle.look_for(is_repeat: true), first_run)
  loop {
    repeat = disguise.apply(make_twin(puzzle.day, Half.calmer.workable_runs(original), edit rng))
    if has_same_halves(repeat, original) { return repeat }
  }
}

// The morning has its puzzle's odds and its original's halves, and only a repeat has a new picture.
spec fn comes_from(day: Sealed, puzzle: Puzzle, original: Briefing) -> Bool {
  (shown, source) = (day.morning.briefing, puzzle.day.briefing)
  has_same_support(shown, source)
    and has_same_halves(shown, original)
    and if day.is_repeat {
      is_another_picture(shown, source)
    } else {
      is_same_picture(shown, source)
    }
}

spec fn all_come_from(sealed: [Sealed], puzzles: [Puzzle], originals: [Briefing]) -> Bool {
  originals.size == puzzles.size and every day in sealed {
    id = day.morning.puzzle
    0 <= id < puzzles.size and comes_from(day, puzzles[id], originals[id])
  }
}

proof fn repeats_are_fair(sealed: [Sealed], puzzles: [Puzzle], originals: [Briefing]) {
  require all_come_from(sealed, puzzles, originals)
  claim repeats_are_the_same_decisions(sealed) and repeats_are_other_pictures(sealed)

  prove every original in sealed {
    every repeat in sealed {
      if repeat.is_repeat_of(original) {
        is_another_picture(repeat.morning.briefing, original.morning.briefing)
      }
    }
  } by {
    differs_from_its_disguise(
      repeat.morning.briefing,
      original.morning.briefing,
      puzzles[original.morning.puzzle].day.briefing,
    )
  }

  prove every a in sealed {
    every b in sealed {
      if a.morning.puzzle == b.morning.puzzle {
        is_same_decision(a.morning.briefing, b.morning.briefing)
      }
    }
  } by {
    same_odds_make_the_same_decision(a.morning.briefing, b.morning.briefing)
  }
}
