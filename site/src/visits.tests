// Ways to open the page, for the page tests to share.
import test_tabs { BrowserTab, open_tab }
import ./samples { house_entries }

// Types in the house from samples.tests.
pub fn open_house() -> BrowserTab {
  tab = open_tab("/")
  tab.click("1 mm")
  for field, text in house_entries().typed { tab.type(field.label, text) }
  tab
}
