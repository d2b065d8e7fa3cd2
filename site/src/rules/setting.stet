// The story round a morning's numbers. None of it counts towards the grade.
import ./patterns { Pattern }
import ./weather { Hour }

// A colleague's remark leans on her to go, or to stay in.
pub type Lean = go | hold
pub data Remark { speaker: Text, words: Text, lean: Lean }

pub data Setting {
  site: Text,
  port: Text,
  turbine: Text,
  task: Text,
  outlook: Text,
  remark: Remark,
  // The time on the clock at hour 0.
  first_hour: Int,
}

pub fn Setting.clock(self, hour: Hour) -> Text { "{(@first_hour + hour).zero_pad(2)}:00" }

// Two looks in a row differ in every detail, and their remarks lean opposite ways.
pub fn setting_for(look: Int, pattern: Pattern) -> Setting {
  (site, port) = pick(sites, look)
  Setting {
    site,
    port,
    turbine: "{pick(["A", "C", "F", "H", "K"], look)}{(look.floor_mod(23) + 1).zero_pad(2)}",
    task: pick(tasks, look),
    outlook: pick(outlooks(pattern), look),
    remark: pick(remarks, look),
    first_hour: pick([6, 7, 5], look),
  }
}

pub fn pick<T: Copy>(choices: [T], look: Int) -> T { choices[look.floor_mod(choices.size)] }

// The ports are real, and the wind farms aren't.
const sites: List<(Text, Text)> = [
  ("Ternebanke", "Esbjerg"),
  ("Sildegrund", "Grenaa"),
  ("Marsvin Rev", "Hvide Sande"),
  ("Ravdyb", "Rønne"),
  ("Skarvflak", "Thyborøn"),
  ("Edderfugl Øst", "Klintholm"),
  ("Havkat Nord", "Hanstholm"),
]

const tasks: List<Text> = [
  "Replace a pitch motor",
  "Change the gearbox oil filter",
  "Swap a converter module",
  "Retension the tower bolts",
  "Repair the service lift",
  "Replace the yaw brake pads",
  "Fix a coolant leak",
  "Inspect the main bearing",
  "Replace the slip ring",
  "Rewire an aviation light",
  "Service the davit crane",
]

const remarks: List<Remark> = [
  Remark {
    speaker: "Mette, site manager",
    words: "That turbine has been down for nine days.",
    lean: :go,
  },
  Remark {
    speaker: "Søren, skipper",
    words: "Half the last crew were seasick all the way home.",
    lean: :hold,
  },
  Remark {
    speaker: "Jonas, technician",
    words: "We're kitted up and the parts are aboard.",
    lean: :go,
  },
  Remark {
    speaker: "Freja, safety lead",
    words: "The auditors are on the quay this week.",
    lean: :hold,
  },
  Remark {
    speaker: "Anders, skipper",
    words: "The other two boats have already cast off.",
    lean: :go,
  },
  Remark {
    speaker: "Ida, technician",
    words: "We turned back on this very job last month.",
    lean: :hold,
  },
  Remark {
    speaker: "Lars, asset owner",
    words: "Power prices are high. I'd like it running.",
    lean: :go,
  },
  Remark {
    speaker: "Karen, harbour office",
    words: "The farm next door is keeping its boats in.",
    lean: :hold,
  },
]

table outlooks(pattern: Pattern) -> [Str; 2] {
  :swell        => ["An old swell runs all day, under a steady wind.", "A distant low has left a long swell behind."]
  :building     => ["The wind freshens and the sea builds through the day.", "A low draws near, and it gets rougher by the hour."]
  :easing       => ["Last night's sea is going down.", "A ridge moves in, and a rough start gives way to calmer water."]
  :squall       => ["A front crosses, with a spell of strong wind.", "A band of squalls passes through, and then clears."]
  :morning_wind => ["A stiff breeze off the land dies away.", "It blows hard at first, and then lets up."]
  :evening_gale => ["A quiet start, with a steep sea arriving later.", "Fair at first, but a deep low is closing fast."]
}
