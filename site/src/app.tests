import test_tabs { css, open_tab }

with test_tabs

test "head counts and passes flow down the sample outline" {
  tab = open_tab("/")
  expect tab.texts(css(".whole .head")) == ["206"]
  expect tab.texts(css("[role=tree] .head")).join(" ") == "4 104 11 7 6 78 2 98 8 37 20 17 52 1"
  expect tab.texts(css("[role=tree] .passes")).join(" ")
    == "206 202 104 93 86 80 – – 98 90 37 – 53 –"
  expect tab.texts(css(".whole .passes")) == ["1,049"]
}
