// Reads back the page's two tables, with a name for each column.
import test_tabs { BrowserTab, css }

// A row under "Your latest queues".
pub data QueueRow {
  queue: Text,
  mornings: Text,
  sound_mornings: Text,
  overconfidence: Text,
  judgment: Text,
  luck: Text,
}

pub fn queue_rows(tab: BrowserTab) -> List<QueueRow> {
  tab.texts(css("#history tbody td")).chunks(7).map(cells => {
    [queue, mornings, sound_mornings, overconfidence, judgment, luck, "Remove"] =
      cells else panic("a queue's row has six cells and a Remove button")
    QueueRow { queue, mornings, sound_mornings, overconfidence, judgment, luck }
  })
}

// The links in that table.
pub fn latest(tab: BrowserTab) -> List<Text> { tab.texts(css("#history .row-link")) }

// A row of the report's log.
pub data LogRow {
  morning: Text,
  call: Text,
  best: Text,
  said: Text,
  chance: Text,
  judgment: Text,
  luck: Text,
  verdict: Text,
}

pub fn log_rows(tab: BrowserTab) -> List<LogRow> {
  tab.texts(css("#log tbody td")).chunks(8).map(cells => {
    [morning, call, best, said, chance, judgment, luck, verdict] =
      cells else panic("a morning's row has eight cells")
    LogRow { morning, call, best, said, chance, judgment, luck, verdict }
  })
}
