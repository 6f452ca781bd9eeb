import test_tabs { open_tab }
import ./rules/edits { split }
import ./rules/splits { splits_of }
import ./steps { all, edit_present_list, figure, fullness, news, open_with_plan, row, store_text }

with test_tabs

// Returns 3,000 head, split ten ways and then each of those five ways.
fn large_plan() -> Plan {
  rows = List.filled_by(3000, at => "{at},brand {at % 10},grade {at / 10 % 5},{at / 2}")
  var large = Plan.blank("Tag,Brand,Grade,Dam\n{rows.join("\n")}")
  everyone = herd_list.read(large.herd_list)
  split(edit large, none, splits_of(everyone, everyone)[0].ways)
  for id in 1..=10 { split(edit large, id, splits_of(everyone, everyone)[1].ways) }
  large
}

test "a large ranch is counted and rearranged" {
  set_time_limit(3m)
  tab = open_with_plan(large_plan())

  // That's 300 × (10 + 9 + … + 2), and then ten times 60 × (5 + 4 + 3 + 2).
  expect figure(tab) == "24,600"
  tab.click(row("Brand 0"))
  for _ in 0..5 { tab.press("alt+shift+down") }
  expect news(tab) == "Moved Brand 0: as many passes, and every animal keeps its pen."
}

test "a damaged save isn't passed off as her plan" {
  tab = open_tab("/")
  store_text(tab, "\{")
  tab.reload()
  expect tab.is_visible("Your saved plan couldn't be read, so this is the sample.")
}

test "a change that can't be saved is still made, with a warning" {
  tab = open_tab("/")
  tab.set_storage_full(true)
  tab.click(row("Bulls"))
  tab.press("alt+shift+down")
  expect figure(tab) == "949"
  expect tab.is_visible("This browser isn't saving the plan. Print it before you leave.")
}

test "a saved list that's now refused isn't passed off as an empty herd, and can be mended" {
  dittoed = "Tag,Sex\n1,steer\n2,\"\n3,\""
  tab = open_with_plan(Plan.blank(dittoed))
  expect all(tab, "main > [role=alert]").contains("under Paste your herd. Line 3 can't be read.")
  edit_present_list(tab)
  expect tab.value("Herd list") == dittoed
  tab.type("Herd list", dittoed.replace("\"", "steer"))
  tab.click("Use this list")
  expect all(tab, ".whole .head") == "3" and all(tab, "main > [role=alert]") == ""
}

test "a saved list with a row of totals is kept for mending, along with its outline" {
  totaled = "Tag,Class\n90,bull\nTotal,1"
  tab = open_with_plan(Plan { ..sample_plan(), herd_list: totaled })
  expect all(tab, "main > [role=alert]").contains("Line 3 is a row of totals")
  edit_present_list(tab)
  expect tab.value("Herd list") == totaled
  tab.type("Herd list", "Tag,Class\n90,bull")
  tab.click("Use this list")
  expect fullness(tab).starts_with("1 of 6;") and all(tab, ".whole .head") == "1"
}
