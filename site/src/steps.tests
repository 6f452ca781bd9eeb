// Steps and questions that the page tests share.
import test_tabs { BrowserTab, css, open_tab, role }

pub fn row(name: Str) -> Text { css("[role=tree] .name", text: name) }

// Returns the text of everything that matches, as one string.
pub fn all(tab: BrowserTab, selector: Str) -> Text { tab.texts(css(selector)).join("; ") }

pub fn names(tab: BrowserTab) -> List<Text> { tab.texts(css("[role=tree] .name")) }
pub fn figure(tab: BrowserTab) -> Text { all(tab, ".figure strong") }
pub fn news(tab: BrowserTab) -> Text { all(tab, ".news") }

pub fn choose(tab: BrowserTab, name: Str, item: Str) {
  tab.click(row(name))
  tab.click("More for {name}")
  tab.click(item)
}

// Lifts a branch, and holds it at the top edge of another.
pub fn hold_above(tab: BrowserTab, name: Str, other: Str) {
  tab.point_at(row(name), 5.0, 5.0)
  tab.pointer_down()
  tab.point_at(row(other), 5.0, 1.0)
}

pub fn fullness(tab: BrowserTab) -> Text { all(tab, ".pens .fullness") }
pub fn open_pen(tab: BrowserTab, name: Str) { tab.click(css(".pen-row .pen-name", text: name)) }
pub fn complaint(tab: BrowserTab) -> Text { all(tab, "dialog [role=alert]") }

pub fn paste_herd(tab: BrowserTab, list: Str) {
  tab.click("Paste your herd")
  tab.paste("Herd list", list)
  tab.click("Use this list")
}

pub fn open_with_herd(list: Str) -> BrowserTab {
  tab = open_tab("/")
  paste_herd(tab, list)
  tab
}

pub fn wean_every_calf(tab: BrowserTab) {
  tab.click("Settings")
  tab.click("Every calf is being weaned")
  tab.click("Save")
}

// This leaves the list of words open, until something else is clicked.
pub fn pick_word(tab: BrowserTab, number: Int, word: Str) {
  tab.type("Words {number}", word)
  tab.click(role(:option, word))
}

pub fn keep_only_calves(tab: BrowserTab) {
  tab.click("Settings")
  tab.click("Add a condition")
  pick_word(tab, 1, "calf")
  tab.click("Title")
  tab.click("Save")
}

// Reads each animal's tag and pen from the Herd tab, and goes back to the outline.
pub fn endings(tab: BrowserTab) -> Text {
  tab.click("Herd")
  found = all(tab, "tbody :is(button, b)")
  tab.click("Outline")
  found
}
