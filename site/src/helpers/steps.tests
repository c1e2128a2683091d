// Drives the page, as someone who uses it would.
import test_tabs { BrowserTab, becomes_true, css, open_tab, wait }

pub fn search(tab: BrowserTab, words: Str) {
  tab.type("Find a home", words)
  wait(1s)
}

pub fn open_home(tab: BrowserTab, address: Str) {
  search(tab, address)
  tab.click(css("button.address", text: address))
}

// Each button has a hidden field beside it, and "Open readings" comes first.
pub fn choose_file(tab: BrowserTab, name: Str, contents: [u8], is_adding: Bool = false) {
  tab.add_file(name, "text/csv", contents)
  tab.type(css("input[type=file]:nth-of-type({if is_adding { 2 } else { 1 }})"), name)
}

pub fn open_file(tab: BrowserTab, name: Str, contents: [u8]) {
  choose_file(tab, name, contents)
  expect becomes_true(60s, () => tab.count(css(".spinner")) == 0)
}

pub fn add_readings(tab: BrowserTab, name: Str, contents: [u8]) {
  choose_file(tab, name, contents, is_adding: true)
  expect becomes_true(60s, () => tab.count(css(".spinner")) == 0)
}

pub fn tab_with(contents: [u8]) -> BrowserTab {
  tab = open_tab("/")
  open_file(tab, "small.csv", contents)
  tab
}

// A new tab, with the sheet of this made-up home open.
pub fn sample_sheet(address: Str) -> BrowserTab {
  tab = open_tab("/")
  open_home(tab, address)
  tab
}

// A new tab, with the sheet of this file's first-ranked home open.
pub fn file_sheet(contents: [u8]) -> BrowserTab {
  tab = tab_with(contents)
  tab.click(css("tbody tr:first-child .address"))
  tab
}
