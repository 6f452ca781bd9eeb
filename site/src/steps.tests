// Steps and questions that the page tests share.
import test_tabs { BrowserTab, css, open_tab, role, wait }
import ./rules/plan { Plan, saved_text }

const storage_key = "sorting-day"

pub fn row(name: Str) -> Text { css("[role=tree] .name", text: name) }

// Returns the text of everything that matches, as one string.
pub fn all(tab: BrowserTab, selector: Str) -> Text { tab.texts(css(selector)).join("; ") }

pub fn names(tab: BrowserTab) -> List<Text> { tab.texts(css("[role=tree] .name")) }
pub fn figure(tab: BrowserTab) -> Text { all(tab, ".figure strong") }
pub fn news(tab: BrowserTab) -> Text { all(tab, ".news") }
pub fn notes(tab: BrowserTab) -> List<Text> { tab.texts(css("[role=tree] .note")) }
pub fn warnings(tab: BrowserTab) -> List<Text> { tab.texts(css("aside .checks li")) }

pub fn choose(tab: BrowserTab, name: Str, item: Str) {
  tab.click(row(name))
  tab.click("More for {name}")
  tab.click(item)
}

// Lifts a branch, and holds it at the top edge of another.
pub fn hold_above(tab: BrowserTab, name: Str, other: Str) {
  tab.point_at(row(name), 5.0, 5.0)
  tab.pointer_down()
  tab.point_at(row(other), 5.0, 1.0)
}

pub fn pen_names(tab: BrowserTab) -> Text { all(tab, ".pen-name") }
pub fn fullness(tab: BrowserTab) -> Text { all(tab, ".pens .fullness") }
pub fn open_pen(tab: BrowserTab, name: Str) { tab.click(css(".pen-row .pen-name", text: name)) }
pub fn complaint(tab: BrowserTab) -> Text { all(tab, "dialog [role=alert]") }

// Saves the open dialog with this under Name.
pub fn save_name(tab: BrowserTab, name: Str) {
  tab.type("Name", name)
  tab.click("Save")
}

pub fn add_pen(tab: BrowserTab, name: Str) {
  tab.click("Add a pen")
  save_name(tab, name)
}

pub fn edit_present_list(tab: BrowserTab) {
  tab.click("Paste your herd")
  tab.click("Edit the present list")
}

pub fn paste_herd(tab: BrowserTab, list: Str) {
  tab.click("Paste your herd")
  tab.paste("Herd list", list)
  tab.click("Use this list")
}

pub fn open_with_herd(list: Str) -> BrowserTab {
  tab = open_tab("/")
  paste_herd(tab, list)
  tab
}

// The page hears these two as another tab's saves.
pub fn store_plan(tab: BrowserTab, plan: Plan) { store_text(tab, saved_text(plan)) }
pub fn store_text(tab: BrowserTab, text: Str) { tab.store(:local, storage_key, text) }

pub fn stored_text(tab: BrowserTab) -> Text { tab.stored(:local, storage_key) else "" }

pub fn open_with_plan(plan: Plan) -> BrowserTab {
  tab = open_tab("/")
  store_plan(tab, plan)
  tab
}

// These three go to the Herd tab, and stay there.
pub fn search_herd(tab: BrowserTab, words: Str) {
  tab.click("Herd")
  tab.type(css(".herd input[type=search]"), words)
  wait(1s)
}

pub fn open_animal(tab: BrowserTab, tag: Str) {
  tab.click("Herd")
  tab.click(tag)
}

pub fn correct(tab: BrowserTab, tag: Str, column: Str, cell: Str) {
  open_animal(tab, tag)
  tab.type(column, cell)
  tab.click("Save")
}

pub fn wean_every_calf(tab: BrowserTab) {
  tab.click("Settings")
  tab.click("Every calf is being weaned")
  tab.click("Save")
}

// This leaves the list of words open, until something else is clicked.
pub fn pick_word(tab: BrowserTab, number: Int, word: Str) {
  tab.type("Words {number}", word)
  tab.click(role(:option, word))
}

pub fn keep_only_calves(tab: BrowserTab) {
  tab.click("Settings")
  tab.click("Add a condition")
  pick_word(tab, 1, "calf")
  tab.click("Title")
  tab.click("Save")
}

// Reads each animal's tag and pen from the Herd tab, and goes back to the outline.
pub fn endings(tab: BrowserTab) -> Text {
  tab.click("Herd")
  found = all(tab, "tbody :is(button, b)")
  tab.click("Outline")
  found
}
