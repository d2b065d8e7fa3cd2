// Picks out the calmer or the rougher half on both charts, by fading the other.
import ../rules/briefing { Briefing, RunIndex }
import ../rules/buoy { Half }
import ../rules/setting { Setting }
import ../rules/trip { Departure }

pub fn faded_runs(briefing: Briefing, picked: Half?) -> List<RunIndex> {
  half = picked else return []
  (if half == :calmer { Half.rougher } else { Half.calmer }).runs(briefing)
}

const choices: List<Half?> = [none, :calmer, :rougher]

table choice_name(choice: Half?) -> Str {
  none           => "All twenty"
  some(:calmer)  => "Calmer half"
  some(:rougher) => "Rougher half"
}

// While she's at the second call, the buoy's half is the one that's picked.
pub view HalfPicker(setting: Setting, is_waiting: Bool, picked: Half?, on.pick: Half?) {
  <div class="halves">
    <div class="segmented" role="group" aria-label="Half to pick out">
      for index, choice in choices key index {
        <button
          class="small"
          aria-pressed={picked == choice}
          disabled={is_waiting and picked != choice}
          on.click={on.pick(choice)}
        >
          {choice_name(choice)}
        </button>
      }
    </div>
    <p>
      if is_waiting {
        "The buoy has ruled out the faded runs."
      } else {
        "The halves go by the waves at {setting.clock(Departure.late.hour)}. After a delay, the buoy reports which one you're in."
      }
    </p>
  </div>
}
