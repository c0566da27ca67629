// Setting up a save, and reading it back.
import json
import test_tabs { BrowserTab, open_blank_tab }
import ../progress { Progress, Record }

pub const save_key = "spiral-groove"

// The records of discs that were left with this groove cut, and perhaps won with it.
pub fn begun(rings: [Int]) -> Record { Record { draft: rings } }
pub fn won(rings: [Int]) -> Record { Record { draft: rings, winning: rings } }

// Every undamaged save is built here. An open page takes it for another tab's, unless it's frozen
// and so doesn't hear of it.
pub fn store_save(
  tab: BrowserTab,
  records: [(Text, Record)],
  is_by_ear: Bool = false,
  is_heard: Bool = true,
) {
  by_key = Map.of(records, ((key, record)) => (key, record))
  text = json.fill(`{"records": ?, "is_by_ear": ?}`, by_key, is_by_ear)
  tab.store(:local, save_key, text, is_heard: is_heard)
}

// Opens a disc with a groove that was saved on an earlier visit, and perhaps won then.
pub fn open_with(rings: [Int], key: Str = "lullaby-1", has_won: Bool = false) -> BrowserTab {
  tab = open_blank_tab()
  store_save(tab, [(key, if has_won { won(rings) } else { begun(rings) })])
  tab.visit("/?disc={key}")
  tab
}

pub fn saved_progress(tab: BrowserTab) -> Progress {
  json.decode<Progress>(tab.stored(:local, save_key) else "")
}

pub fn saved_record(tab: BrowserTab, key: Str = "lullaby-1") -> Record {
  saved_progress(tab).record(key)
}
