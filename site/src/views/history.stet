// The queues that she has begun, to carry on with, to compare or to remove.
import fields
import extra/data_table
import widgets/dialog
import ../desk/desk
import ../rules/dealer { deal }
import ../rules/queue { QueueNumber, queue_length }
import ../rules/report { calibration, estimates, totals }
import ./links
import ./words

data Entry {
  queue: QueueNumber,
  answered: Int,
  sound_mornings: Int,
  overconfidence: Int?,
  judgment: Int,
  luck: Int,
}

pub Entry is fields.Fields

// Each queue has to be dealt again to be scored, so only the latest are, and the rest are just
// links.
const scored = 10

// A queue has no reviews yet if its first morning is waiting for a second call.
fn entry_for(queue: QueueNumber) -> Entry {
  reviews = desk.reviews(deal(queue))
  (sums, calls) = (totals(reviews), estimates(reviews))
  Entry {
    queue,
    answered: reviews.size,
    sound_mornings: sums.sound_mornings,
    overconfidence: if calls.is_empty() { none } else { calibration(calls).overconfidence },
    judgment: sums.judgment,
    luck: sums.luck,
  }
}

pub view History() {
  live entries =
    desk.listed_queues[..min(desk.listed_queues.size, scored)].map(queue => entry_for(queue))
  live columns = [
    data_table.column("queue", "Queue"),
    data_table.column("answered", "Mornings"),
    data_table.column("sound_mornings", "Sound mornings"),
    data_table.column("overconfidence", "Overconfidence"),
    data_table.column("judgment", "Judgment"),
    data_table.column("luck", "Luck"),
    data_table.actions_column("Remove", width: 104),
  ]
  live table = data_table.table(@entries, entry => "{entry.queue}", @columns)

  <section class="panel" id="history" tabindex="-1">
    <h2>"Your latest queues"</h2>
    <data_table.Table table={@table} label="Your latest queues">
      view cell(entry, field) {
        match field {
          "queue" => <a class="row-link" href={links.resume_address(entry.queue)}>
            "Queue {entry.queue}"
          </a>
          "answered" => "{entry.answered} of {queue_length}"
          "overconfidence" => "{entry.overconfidence.map(words.signed_decimal) else "–"}"
          "judgment" => "{words.signed(entry.judgment)}"
          "luck" => "{words.signed(entry.luck)}"
          "actions" => <RemoveButton queue={entry.queue}/>
          else => "{@table.cell_text(entry, field)}"
        }
      }
    </data_table.Table>
    if desk.listed_queues.size > scored {
      <details>
        <summary>"Earlier queues"</summary>
        <ul class="earlier" tabindex="-1">
          for queue in desk.listed_queues[scored..] {
            <li>
              <a href={links.resume_address(queue)}>"Queue {queue}"</a>
              <RemoveButton queue={queue}/>
            </li>
          }
        </ul>
      </details>
    }
  </section>
}

view RemoveButton(queue: QueueNumber) {
  <button class="small" aria-label="Remove queue {queue}" on.click={ask_to_remove(queue)}>
    "Remove"
  </button>
}

action ask_to_remove(queue: QueueNumber) {
  skip if running

  question = "Remove queue {queue}?"
  if await dialog.confirm(question, accept: "Remove it", decline: "Keep it", is_destructive: true) {
    desk.remove_queue(queue)
  }
}
