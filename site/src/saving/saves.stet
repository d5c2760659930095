// Keeps the ledger's entries in the browser, and hears of other tabs'.
import json
import storage
import widgets/toasts
import ../bests { Win }
import ../design { Design }
import ./ledger { Entry, Ledger }
import ./older_saves { Cabinet, Notebook, ledger_of }

const prefix = "ledger/"

fn read_entries() -> Map<Text, Entry> {
  var entries = Map<Text, Entry>()
  for key in Storage.keys(:local) {
    if not key.starts_with(prefix) { continue }
    entry = json.try_decode<Entry>(Storage.get(:local, key) else continue) else continue
    entries[entry.key()] = entry
  }

  entries
}

fn write_entry(entry: Entry) -> Bool {
  (key, text) = ("{prefix}{entry.key()}", json.encode(entry))
  Storage.get(:local, key) == text or Storage.set(:local, key, text)
}

pub helper saves(on.outside_change) {
  // Older pages kept everything in these two. They're only read now.
  live older_notebook =
    storage.slot("notebook", Notebook {}, on.outside_change: on.outside_change())

  live older_cabinet = storage.slot("bests", Cabinet {})
  live older = ledger_of(@older_notebook.value, @older_cabinet.value)

  live other_tabs = storage.watch(prefix, on.outside_change: read_again())
  var stored = read_entries()

  // The browser had no room for these. They count in this tab, and are tried again at each save.
  var unsaved = Map<Text, Entry>()
  pub live has_failed = not @unsaved.is_empty()

  pub live ledger = Ledger(@older, @stored.values() + @unsaved.values())

  pub fn open(cliff: Int) { save(:opened(cliff)) }

  pub fn draw(cliff: Int, design: Design) { save(:drawn(cliff, design, @older.designs.get(cliff))) }

  pub fn carry(cliff: Int, design: Design) {
    if not @ledger.designs.has(cliff) { save(:carried(cliff, design)) }
  }

  // No entry is ever removed, so a win only gets one if it's a new best.
  pub fn add_win(cliff: Int, win: Win) {
    var with_win = copy @ledger.bests
    with_win.add_win(cliff, win)
    if with_win != @ledger.bests { @unsaved[Entry.won(cliff, win).key()] = :won(cliff, win) }
    write_unsaved()
  }

  fn save(entry: Entry) {
    @unsaved[entry.key()] = entry
    write_unsaved()
  }

  fn write_unsaved() {
    for key, entry in replace(edit @unsaved, Map()) {
      if write_entry(entry) { @stored[key] = entry } else { @unsaved[key] = entry }
    }
  }

  fn read_again() {
    (before, latest) = (copy @stored, read_entries())

    // What another tab has saved under a key is newer than what this one couldn't.
    @unsaved.retain((key, _) => latest.get(key) == before.get(key))
    @stored = latest
    on.outside_change()
  }

  task warn {
    run while @has_failed

    warning = "Your changes couldn't be saved on this device."
    _ = await toasts.show_with_button(warning, "OK", kind: :error, duration: 0s)
  }
}
