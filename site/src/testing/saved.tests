// What's in the browser's storage. The keys and the format are spelled out here, apart from the
// program's own, so that a change to either fails the tests.
import json
import test_tabs { BrowserTab, TabStorageArea }
import ../rules/logbook { Answer, SecondAnswer }
import ../rules/scoring { Call }
import ../rules/second_call { SecondCall }

pub fn called(call: Call, confidence: Int) -> Answer { Answer { call, confidence } }

pub fn waited(confidence: Int, call: SecondCall, second_confidence: Int) -> Answer {
  Answer { call: :delay, confidence, second: SecondAnswer { call, confidence: second_confidence } }
}

pub const sailed = called(:sail, 80)
pub const stayed = called(:stay, 50)

// The three logbooks. A queue that's in either of the first two has the old rules.
pub table Book  | area: TabStorageArea | key: Str {
  first_version | :local               | "logbook"
  before_buoy   | :unsent              | "logbook"
  with_buoy     | :unsent              | "logbook-with-buoy"
}

pub const old_books = [Book.first_version, Book.before_buoy]

// These are the two that today's page writes.
pub const todays_books = [Book.before_buoy, Book.with_buoy]

// A queue's number and its answers.
pub type SavedQueue = (Int, List<Answer>)

// Queues 1 to `count`, each with the same answers.
pub fn like_queues(count: Size, answers: [Answer]) -> List<SavedQueue> {
  List.filled_by(count, index => (index + 1, answers))
}

// Each of these replaces the whole logbook, as another tab would.
pub fn save_answers(
  tab: BrowserTab,
  answers: [Answer],
  queue: Int = 1,
  book: Book = :with_buoy,
  is_heard: Bool = true,
) {
  save_queues(tab, [(queue, answers)], book: book, is_heard: is_heard)
}

pub fn save_queues(
  tab: BrowserTab,
  queues: [SavedQueue],
  book: Book = :with_buoy,
  is_heard: Bool = true,
) {
  tab.store(book.area, book.key, logbook_text(queues), is_heard: is_heard)
}

// This is for a logbook that's damaged.
pub fn save_text(tab: BrowserTab, book: Book, text: Str) { tab.store(book.area, book.key, text) }

pub fn saved_text(tab: BrowserTab, book: Book) -> Text? { tab.stored(book.area, book.key) }

// What the logbook held when it was found to be damaged.
pub fn text_set_aside(tab: BrowserTab, book: Book) -> Text? {
  tab.stored(book.area, "{book.key}.unread")
}

const removals_key = "removed-queues"

pub fn save_removals(tab: BrowserTab, text: Str, is_heard: Bool = true) {
  tab.store(:unsent, removals_key, text, is_heard: is_heard)
}

pub fn saved_removals(tab: BrowserTab) -> Text? { tab.stored(:unsent, removals_key) }

pub fn removals_text(queues: [Int]) -> Text { queues_text(queues.map(queue => "{queue}")) }

pub fn logbook_text(queues: [SavedQueue]) -> Text {
  queues_text(queues.map(((queue, answers)) => "[{queue},[{answers.map(answer_text).join(",")}]]"))
}

// A logbook and the removals are both a list of queues, and each entry here is one queue's text.
pub fn queues_text(entries: [Text]) -> Text { `{"queues":[` + entries.join(",") + "]}" }

fn answer_text(answer: Answer) -> Text {
  second = answer.second
    else return json.fill(`{"call":?,"confidence":?}`, answer.call.name, answer.confidence)
  json.fill(
    `{"call":"delay","confidence":?,"second":{"call":?,"confidence":?}}`,
    answer.confidence,
    second.call.name,
    second.confidence,
  )
}

expect logbook_text([(1, [sailed, stayed]), (2, [waited(50, :stand_down, 90)])])
  == `{"queues":[[1,[{"call":"sail","confidence":80},{"call":"stay","confidence":50}]],`
    + `[2,[{"call":"delay","confidence":50,"second":{"call":"stand_down","confidence":90}}]]]}`

expect removals_text([12, 11]) == `{"queues":[12,11]}`
