// All that the page reads from the browser's storage, or writes there. Its keys are these:
//
//     ledger/…          an Entry each, shared by every tab
//     history/N         cliff N's steps of Undo: the last that any tab saved, and each tab's own
//     notebook, bests   what older versions saved, which is only read
import json
import page
import storage
import widgets/toasts
import ../bests { Win }
import ../design { Design }
import ../history { History }
import ./ledger { Entry, Ledger }
import ./older_saves { Cabinet, Notebook, ledger_of }

const prefix = "ledger/"

fn read_entries() -> Map<Text, Entry> {
  var entries = Map<Text, Entry>()
  for key in Storage.keys(:local) {
    if not key.starts_with(prefix) { continue }
    entry = json.try_decode<Entry>(Storage.get(:local, key) else continue) else continue
    entries[entry.key()] = entry
  }

  entries
}

fn write_entry(entry: Entry) -> Bool {
  (key, text) = ("{prefix}{entry.key()}", json.encode(entry))
  Storage.get(:local, key) == text or Storage.set(:local, key, text)
}

fn read_history(area: page.StorageArea, cliff: Int) -> History? {
  json.try_decode<History>(try Storage.get(area, "history/{cliff}"))
}

fn write_history(areas: [page.StorageArea], cliff: Int, history: History) -> Bool {
  text = json.encode(history.kept())
  areas.all(area => Storage.set(area, "history/{cliff}", text))
}

pub helper saves(on.outside_change) {
  live older_notebook =
    storage.slot("notebook", Notebook {}, on.outside_change: on.outside_change())

  live older_cabinet = storage.slot("bests", Cabinet {})
  live older = ledger_of(@older_notebook.value, @older_cabinet.value)

  live other_tabs = storage.watch(prefix, on.outside_change: read_again())
  var stored = read_entries()

  // The browser had no room for these. They count in this tab, and are tried again at each save.
  var unsaved = Map<Text, Entry>()
  live has_failed = not @unsaved.is_empty()

  pub live ledger = Ledger(@older, @stored.values() + @unsaved.values())

  // The steps of the tab that last changed the cliff.
  pub fn shared_history(cliff: Int) -> History? { read_history(:local, cliff) }

  // Two tabs' histories can differ, so each keeps its own for a reload. A new tab starts from the
  // shared one.
  pub fn last_history(cliff: Int) -> History {
    read_history(:session, cliff) else shared_history(cliff) else History(@ledger.design_for(cliff))
  }

  // A cliff with no design of its own keeps nothing, and so goes on following the one before.
  pub fn keep_for_this_tab(cliff: Int, history: History) {
    if @ledger.designs.has(cliff) { _ = write_history([:session], cliff, history) }
  }

  pub fn open(cliff: Int) { save(:opened(cliff)) }

  // Saves the player's own design, and the steps that led to it.
  pub fn draw(cliff: Int, history: History) {
    // The history goes first, so that it's there when another tab hears of the design.
    has_steps = write_history([:local, :session], cliff, history)
    save(:drawn(cliff, history.own(), @older.designs.get(cliff)))

    // If the design wasn't saved either, `warn` says so.
    if not has_steps and not @has_failed {
      toasts.show("This browser couldn’t save your steps to undo.", kind: :error)
    }
  }

  pub fn carry(cliff: Int, design: Design) {
    if not @ledger.designs.has(cliff) { save(:carried(cliff, design)) }
  }

  // No entry is ever removed, so a win only gets one if it's a new best.
  pub fn add_win(cliff: Int, win: Win) {
    var with_win = copy @ledger.bests
    with_win.add_win(cliff, win)
    if with_win != @ledger.bests { @unsaved[Entry.won(cliff, win).key()] = :won(cliff, win) }
    write_unsaved()
  }

  fn save(entry: Entry) {
    @unsaved[entry.key()] = entry
    write_unsaved()
  }

  fn write_unsaved() {
    for key, entry in replace(edit @unsaved, Map()) {
      if write_entry(entry) { @stored[key] = entry } else { @unsaved[key] = entry }
    }
  }

  fn read_again() {
    (before, latest) = (copy @stored, read_entries())

    // What another tab has saved under a key is newer than what this one couldn't.
    @unsaved.retain((key, _) => latest.get(key) == before.get(key))
    @stored = latest
    on.outside_change()
  }

  task warn {
    run while @has_failed

    warning = "Your changes couldn't be saved on this device."
    _ = await toasts.show_with_button(warning, "OK", kind: :error, duration: 0s)
  }
}
