import test_tabs { css, open_tab }
import ../steps { all, choose, complaint, figure, wean_every_calf }

with test_tabs

const pace = "Seconds for one animal to pass the gate"

test "the title and the pace can be changed, but not to nonsense" {
  tab = open_tab("/")
  tab.click("Settings")
  tab.type("Title", "Saturday")
  tab.type(pace, "0")
  tab.click("Save")
  expect complaint(tab) == "Give a whole number of seconds, from 1 to 600."
  tab.type(pace, "6")
  tab.click("Save")
  expect all(tab, "h1") == "Saturday" and all(tab, ".cost").contains("about 1 h 45 min")
}

test "the warnings follow which pairs are meant to stay together" {
  tab = open_tab("/")
  tab.click("Choose which pairs stay together")
  tab.click("Remove condition 1")
  tab.click("Save")
  expect tab.texts(css("[role=tree] .note .flag")).has("splits 52 pairs")

  wean_every_calf(tab)
  expect tab.count(css("[role=tree] .note .flag")) == 0
  expect tab.is_visible("No pairs are meant to stay together.")
}

test "the sample replaces her work only if she agrees" {
  tab = open_tab("/")
  choose(tab, "Bulls", "Move down")
  tab.click("Settings")
  tab.click("Load the sample ranch")
  tab.press("escape")
  tab.click("Cancel")
  expect figure(tab) == "949"

  tab.click("Settings")
  tab.click("Load the sample ranch")
  tab.click("Replace")
  expect figure(tab) == "1,049"
}
