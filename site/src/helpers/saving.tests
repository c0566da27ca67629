// Setting up a save, and reading it back.
import json
import test_tabs { BrowserTab, open_blank_tab }
import ../progress { Progress, Record }

// Opens a disc with a groove that was saved on an earlier visit, and perhaps won then.
pub fn open_with(rings: [Int], key: Str = "lullaby-1", has_won: Bool = false) -> BrowserTab {
  tab = open_blank_tab()
  visit_with(tab, rings, key: key, has_won: has_won)
  tab
}

pub fn visit_with(tab: BrowserTab, rings: [Int], key: Str = "lullaby-1", has_won: Bool = false) {
  record = Record { draft: rings, winning: if has_won { rings } else { [] } }
  save = json.fill(`{"records": {"KEY": ?}}`, record).replace("KEY", key)
  tab.store(:local, "spiral-groove", save)
  tab.visit("/?disc={key}")
}

pub fn saved_record(tab: BrowserTab, key: Str = "lullaby-1") -> Record {
  json.decode<Progress>(tab.stored(:local, "spiral-groove") else "").record(key)
}
