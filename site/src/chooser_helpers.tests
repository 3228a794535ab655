// Steps and questions that the page tests share for the chooser and its list of mornings.
import test_tabs { BrowserTab, css }

// Its label names the morning that's open.
pub const chooser_button = css(".which")

pub fn open_chooser(tab: BrowserTab) { tab.click(chooser_button) }
