// Steps and readings that the page tests share.
import test_tabs { BrowserTab, css }

// Types an entry and finishes it.
pub fn enter(tab: BrowserTab, field: Str, text: Str) {
  tab.type(field, text)
  tab.press("enter")
}

// How many visits each departure says that it serves.
pub fn scores(tab: BrowserTab) -> List<Text> { tab.texts(css(".score strong")) }

// The result for a visit, which is counted from 0 through the season.
pub fn result_at(tab: BrowserTab, visit: Int) -> Text { tab.texts(css(".result"))[visit] }
