// Plays the page as a person would.
import test_tabs { BrowserTab, css, open_tab }

pub fn start() -> BrowserTab {
  tab = open_tab("/")
  tab.click("Test my eyes")
  tab
}

pub fn guess(tab: BrowserTab, percent: Int) {
  tab.type("Your guess", "{percent}")
  tab.press("enter")
}

pub fn text_of(tab: BrowserTab, selector: Str) -> Text { tab.texts(css(selector)).join(" | ") }
