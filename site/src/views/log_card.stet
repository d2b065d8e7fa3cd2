// Every answered morning as a row, to sort by whatever she's curious about.
import fields
import extra/data_table
import ../rules/queue { QueueNumber }
import ../rules/review { Review }
import ./story
import ./words

data Entry {
  number: Int,
  call: Text,
  best: Text,
  said: Int,
  chance: Int,
  judgment: Int,
  luck: Int,
  verdict: Text,
}

pub Entry is fields.Fields

fn entry_for(review: Review) -> Entry {
  is_best = review.grade.points_given_up() == 0
  Entry {
    number: review.number,
    call: words.call_verb(review.answer.call),
    best: words.call_verb(if is_best { review.answer.call } else { review.grade.best }),
    said: review.answer.confidence,
    chance: review.grade.chance(),
    judgment: review.judgment(),
    luck: review.luck(),
    verdict: story.verdict_name(review.verdict()),
  }
}

pub view LogCard(queue: QueueNumber, reviews: [Review]) {
  live columns = [
    data_table.column("number", "Morning"),
    data_table.column("call", "Your call"),
    data_table.column("best", "Best call"),
    data_table.column("said", "You said"),
    data_table.column("chance", "Forecast"),
    data_table.column("judgment", "Judgment"),
    data_table.column("luck", "Luck"),
    data_table.column("verdict", "Result"),
  ]
  live table = data_table.table(
    reviews.map(entry_for),
    entry => "{entry.number}",
    @columns,
    default_sort: "number",
  )

  <section class="panel whole-row" id="log">
    <h2>"The log"</h2>
    <data_table.Table table={@table} label="The log">
      view cell(entry, field) {
        match field {
          "number" => <a class="row-link" href="/queues/{queue}/mornings/{entry.number}">
            "Morning {entry.number}"
          </a>
          "said" => "{entry.said}%"
          "chance" => "{entry.chance}%"
          "judgment" => "{words.signed(entry.judgment)}"
          "luck" => "{words.signed(entry.luck)}"
          else => "{@table.cell_text(entry, field)}"
        }
      }
    </data_table.Table>
  </section>
}
