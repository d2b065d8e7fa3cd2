// A fortnight of mornings, with their actual weather sealed in. dealer.stet makes them.
//
// No other file can read a sealed morning's `actual_run`. It gets out in two places, both at the
// foot of this file: `Queue.reviews` and `Queue.buoy_report`.
import ./briefing { Briefing, RunIndex }
import ./buoy { Half, half_of }
import ./likeness { is_another_picture, is_same_decision }
import ./logbook { Progress }
import ./review { Review }
import ./scoring { grade }
import ./setting { Setting }

pub const queue_length = 14

pub type QueueNumber = Int where 1 <= it <= 999_999, "Enter a number from 1 to 999999."
pub type MorningIndex = Int where 0 <= it < queue_length

// What she's shown before she answers. A morning and its repeat have the same `puzzle`.
pub data Morning { puzzle: Int, setting: Setting, briefing: Briefing }

internal type Sealed {
  internal readonly morning: Morning,
  internal readonly is_repeat: Bool,
  actual_run: RunIndex,
}

internal fn Sealed.new(take morning: Morning, is_repeat: Bool, actual_run: RunIndex) -> Sealed {
  Sealed { morning, is_repeat, actual_run }
}

internal spec fn Sealed.is_repeat_of(self, original: Sealed) -> Bool {
  @is_repeat and not original.is_repeat and @morning.puzzle == original.morning.puzzle
}

// A repeat is the same decision as its original.
internal spec fn repeats_are_the_same_decisions(sealed: [Sealed]) -> Bool {
  every a in sealed {
    every b in sealed {
      if a.morning.puzzle == b.morning.puzzle {
        is_same_decision(a.morning.briefing, b.morning.briefing)
      }
    }
  }
}

// A repeat has neither its original's job length nor any of its lines.
internal spec fn repeats_are_other_pictures(sealed: [Sealed]) -> Bool {
  every original in sealed {
    every repeat in sealed {
      if repeat.is_repeat_of(original) {
        is_another_picture(repeat.morning.briefing, original.morning.briefing)
      }
    }
  }
}

pub type Queue { pub readonly number: QueueNumber, sealed: List<Sealed> }
  where sealed.size == queue_length
  claim repeats_are_the_same_decisions(@sealed)
  claim repeats_are_other_pictures(@sealed)

internal fn Queue.new(number: QueueNumber, take sealed: List<Sealed>) -> Queue {
  proved require repeats_are_the_same_decisions(sealed) and repeats_are_other_pictures(sealed)

  Queue { number, sealed }
}

pub fn Queue.morning(self, index: MorningIndex) -> Morning { @sealed[index].morning }

// This is the only way for another file to learn the actual weather, and it takes all of a
// morning's calls.
pub fn Queue.reviews(self, progress: Progress) -> List<Review> {
  claim result.size == progress.finished()
  claim every index, review in result {
    review.number == index + 1
      and review.morning == @morning(index)
      and review.rules == progress.rules
      and review.answer == progress.answers[index]
  }

  // Whatever she answers, the weather that's shown and scored is the one that was dealt.
  claim every index, review in result {
    dealt = @sealed[index]
    review.actual_run == dealt.actual_run
      and review.is_scored_on(dealt.morning.briefing.runs[dealt.actual_run])
  }

  // Whatever the weather, the grade comes from the briefing that she saw and the call she made.
  claim every index, review in result {
    review.grade == grade(@morning(index).briefing, progress.rules, progress.answers[index].call)
  }

  List.filled_by(progress.finished(), index => {
    Sealed { morning, actual_run, .. } = @sealed[index]
    Review(index + 1, morning, progress.rules, progress.answers[index], actual_run)
  })
}

// This is all that another file can learn of a morning's weather between her two calls.
pub fn Queue.buoy_report(self, progress: Progress) -> Half? {
  claim (result is not none) == progress.is_waiting()
  claim if result is some(half) {
    dealt = @sealed[progress.finished()]
    half.runs(dealt.morning.briefing).has(dealt.actual_run)
  }

  if not progress.is_waiting() { return none }
  Sealed { morning, actual_run, .. } = @sealed[progress.finished()]
  half_of(morning.briefing, actual_run)
}
