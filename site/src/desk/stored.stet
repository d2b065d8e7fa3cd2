// What's really in the browser's storage, which every tab shares. It's read afresh each time, so it
// has what other tabs have saved even if this one hasn't heard.
import json
import page { StorageArea }
import ../rules/logbook { Logbook, read_logbook }
import ../rules/logbooks { Logbooks }
import ../rules/removals { Removals }

// The very first version of the page saves under this key too, in the usual area. All else is in
// `:unsent`, which outlasts a browser that's killed.
internal const before_buoy_key = "logbook"

// A tab that still has an old page would drop these queues' second calls, if they shared its key.
internal const with_buoy_key = "logbook-with-buoy"

// These have their own key too, so that no tab can undo a removal by saving a logbook.
internal const removals_key = "removed-queues"

internal fn logbooks() -> Logbooks {
  Logbooks { before_buoy: before_buoy(), with_buoy: logbook_at(:unsent, with_buoy_key) }
}

// This takes in the first version's calls.
internal fn before_buoy() -> Logbook {
  logbook_at(:unsent, before_buoy_key).with_missing(logbook_at(:local, before_buoy_key))
}

// As in the slots, what can't be read starts again.
fn logbook_at(area: StorageArea, key: Str) -> Logbook {
  text = Storage.get(area, key) else return Logbook()
  read_logbook(text) else Logbook()
}

internal fn removals() -> Removals {
  text = Storage.get(:unsent, removals_key) else return Removals()
  json.try_decode<Removals>(text) else Removals()
}

// Keeps the old logbook's text under another key, and leaves what could be read of it in its place.
internal fn set_damage_aside(readable: Logbook) {
  if Storage.get(:unsent, before_buoy_key) is some(damaged) {
    _ = Storage.set(:unsent, "{before_buoy_key}.unread", damaged)
  }

  _ = Storage.set(:unsent, before_buoy_key, json.encode(readable))
}
