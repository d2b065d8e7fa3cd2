// Every answered morning as a row, to sort by whatever she's curious about.
import fields
import extra/data_table
import ../rules/queue { QueueNumber }
import ../rules/review { Review }
import ./story
import ./words

data Entry {
  number: Int,
  call: Text,
  best: Text,
  said: Int,
  chance: Int,
  judgment: Int,
  luck: Int,
  verdict: Text,
  second_said: Int?,
  second_chance: Int?,
}

pub Entry is fields.Fields

fn entry_for(review: Review) -> Entry {
  Entry {
    number: review.number,
    call: calls_made(review),
    best: best_calls(review),
    said: review.answer.confidence,
    chance: review.grade.chance(),
    judgment: review.judgment(),
    luck: review.luck(),
    verdict: story.verdict_name(review.verdict()),
    second_said: review.second?.confidence,
    second_chance: review.second?.grade.chance(),
  }
}

fn calls_made(review: Review) -> Text {
  first = words.call_verb(review.answer.call)
  second = review.second else return first
  "{first}, then {words.second_call_verb(second.call)}"
}

fn best_calls(review: Review) -> Text {
  first = if review.grade.points_given_up() == 0 { review.answer.call } else { review.grade.best }
  second = review.second else return words.call_verb(first)
  link = if first == :delay { ", then" } else { ", or once delayed," }
  "{words.call_verb(first)}{link} {words.second_call_verb(second.grade.best)}"
}

fn percents(first: Int, second: Int?) -> Text {
  if second is some(percent) { "{first}%, then {percent}%" } else { "{first}%" }
}

pub view LogCard(queue: QueueNumber, reviews: [Review]) {
  live columns = [
    data_table.column("number", "Morning"),
    data_table.column("call", "Your call"),
    data_table.column("best", "Best call"),
    data_table.column("said", "You said"),
    data_table.column("chance", "Forecast"),
    data_table.column("judgment", "Judgment"),
    data_table.column("luck", "Luck"),
    data_table.column("verdict", "Result"),
  ]
  live table = data_table.table(
    reviews.map(entry_for),
    entry => "{entry.number}",
    @columns,
    default_sort: "number",
  )

  <section class="panel whole-row" id="log">
    <h2>"The log"</h2>
    <data_table.Table table={@table} label="The log">
      view cell(entry, field) {
        match field {
          "number" => <a class="row-link" href="/queues/{queue}/mornings/{entry.number}">
            "Morning {entry.number}"
          </a>
          "said" => "{percents(entry.said, entry.second_said)}"
          "chance" => "{percents(entry.chance, entry.second_chance)}"
          "judgment" => "{words.signed(entry.judgment)}"
          "luck" => "{words.signed(entry.luck)}"
          else => "{@table.cell_text(entry, field)}"
        }
      }
    </data_table.Table>
  </section>
}
