// An answered morning, with its points split into judgment and luck.
import ./briefing { RunIndex }
import ./logbook { Answer }
import ./queue { Morning }
import ./scoring { Grade }
import ./trip { Departure }
import ./weather { Weather }

pub data Review {
  number: Int,
  morning: Morning,
  answer: Answer,
  grade: Grade,
  actual_run: RunIndex,
}

pub fn Review.weather(self) -> Weather { @morning.briefing.runs[@actual_run] }

pub fn Review.came_off(self) -> Bool { @answer.call.comes_off(@morning.briefing.job, @weather()) }

pub fn Review.points(self) -> Int { @answer.call.points(@morning.briefing.job, @weather()) }

pub fn Review.luck(self) -> Int { @points() - @grade.worth }

pub fn Review.would_have_worked(self, departure: Departure) -> Bool {
  @morning.briefing.job.is_workable(departure, @weather())
}

// The job could have been done and wasn't, because she stayed in or picked the wrong time.
pub fn Review.is_missed_day(self) -> Bool {
  claim result == (@points() <= 0 and any departure: Departure { @would_have_worked(departure) })

  match @answer.call {
    :sail => not @came_off() and @would_have_worked(:late)
    :delay => not @came_off() and @would_have_worked(:early)
    :stay => not @came_off()
  }
}

pub table Verdict | is_sound: Bool | came_off: Bool {
  earned          | true           | true
  unlucky         | true           | false
  lucky           | false          | true
  misjudged       | false          | false
}

pub fn Review.verdict(self) -> Verdict {
  claim result.is_sound == @grade.is_sound() and result.came_off == @came_off()

  match (@grade.is_sound(), @came_off()) {
    (true, true) => :earned
    (true, false) => :unlucky
    (false, true) => :lucky
    (false, false) => :misjudged
  }
}
