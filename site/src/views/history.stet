// The queues that she has begun, to carry on with or to compare.
import fields
import extra/data_table
import ../desk
import ../rules/queue { QueueNumber, deal, queue_length }
import ../rules/report { calibration, estimates, totals }
import ./words

data Entry {
  queue: QueueNumber,
  answered: Int,
  sound_mornings: Int,
  overconfidence: Int?,
  judgment: Int,
  luck: Int,
}

pub Entry is fields.Fields

// Each queue has to be dealt again to be scored, so only the latest are, and the rest are just
// links.
const scored = 10

// A queue has no reviews yet if its first morning is waiting for a second call.
fn entry_for(queue: QueueNumber) -> Entry {
  reviews = desk.reviews(deal(queue))
  (sums, calls) = (totals(reviews), estimates(reviews))
  Entry {
    queue,
    answered: reviews.size,
    sound_mornings: sums.sound_mornings,
    overconfidence: if calls.is_empty() { none } else { calibration(calls).overconfidence },
    judgment: sums.judgment,
    luck: sums.luck,
  }
}

pub view History() {
  live entries =
    desk.queues_begun[..min(desk.queues_begun.size, scored)].map(queue => entry_for(queue))
  live columns = [
    data_table.column("queue", "Queue"),
    data_table.column("answered", "Mornings"),
    data_table.column("sound_mornings", "Sound mornings"),
    data_table.column("overconfidence", "Overconfidence"),
    data_table.column("judgment", "Judgment"),
    data_table.column("luck", "Luck"),
  ]
  live table = data_table.table(@entries, entry => "{entry.queue}", @columns)

  <section class="panel" id="history">
    <h2>"Your latest queues"</h2>
    <data_table.Table table={@table} label="Your latest queues">
      view cell(entry, field) {
        match field {
          "queue" => <a class="row-link" href={desk.resume_address(entry.queue)}>
            "Queue {entry.queue}"
          </a>
          "answered" => "{entry.answered} of {queue_length}"
          "overconfidence" => "{entry.overconfidence.map(words.signed_decimal) else "–"}"
          "judgment" => "{words.signed(entry.judgment)}"
          "luck" => "{words.signed(entry.luck)}"
          else => "{@table.cell_text(entry, field)}"
        }
      }
    </data_table.Table>
    if desk.queues_begun.size > scored {
      <details>
        <summary>"Earlier queues"</summary>
        <p class="row">
          for queue in desk.queues_begun[scored..] {
            <a href={desk.resume_address(queue)}>"Queue {queue}"</a>
          }
        </p>
      </details>
    }
  </section>
}
