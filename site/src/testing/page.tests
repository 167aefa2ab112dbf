// Ways for a test to work the page, and to read it back.
import json
import test_tabs { BrowserTab, css, open_blank_tab, wait }
import ./fixtures { ship_with }
import ../rules/ship { Crew, Item, Margin }

pub const all_clear = "Follow the card, and every machine stops cleanly."

pub fn open_with(items: List<Item>, crew: Crew? = none, margin: Margin = 0) -> BrowserTab {
  tab = open_blank_tab()
  tab.store(:local, "ship", json.encode(ship_with(items, margin: margin, crew: crew)))
  tab.visit("/")
  tab
}

pub fn row(name: Str) -> Text { css(".item-name", text: name) }

pub fn stop_times(tab: BrowserTab) -> List<Text> {
  tab.texts(css(".stop-time")).filter(it => not it.is_empty())
}

pub fn enter(tab: BrowserTab, field: Str, text: Str) {
  tab.type(field, text)
  tab.press("enter")
}

pub fn is_all_clear(tab: BrowserTab) -> Bool { tab.texts(css(".verdict")) == [all_clear] }

// Opens Shedding, and waits for its rows to be worked out.
pub fn show_trades(tab: BrowserTab) {
  tab.click("Shedding")
  wait(1s)
}

// What a machine's row in Shedding says, a line at a time.
pub fn effects(tab: BrowserTab, name: Str) -> List<Text> {
  cell = "tr:has([aria-label='Shed {name}']) .effects"
  tab.texts(css("{cell} > span")).chunks(2).map(line => line.join(" "))
}

// The outline's tags for the latest change, each after its machine's name.
pub fn tags(tab: BrowserTab) -> List<Text> {
  names = tab.texts(css("[role=treeitem]:has(.gain) .item-name"))
  texts = tab.texts(css(".tags .gain"))
  List.filled_by(names.size, at => "{names[at]} {texts[at]}")
}

// Whether all that's worse or lost, and nothing else, has the color of a loss.
pub fn marks_losses(tab: BrowserTab) -> Bool {
  tab.texts(css(".gain.is-loss"))
    == tab.texts(css(".gain")).filter(it => it.starts_with("−") or it.starts_with("Worse"))
}
