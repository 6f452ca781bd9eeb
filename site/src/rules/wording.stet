// Figures, put into words.
import ./pens { Outcome }

// Says what a change did. Both outcomes have to be of the same herd.
pub fn difference(before: Outcome, after: Outcome) -> Text {
  require before.ends.size == after.ends.size

  saved = before.flow.passes() - after.flow.passes()
  passes = if saved > 0 {
    saved.with_noun("pass fewer", "passes fewer")
  } else if saved < 0 {
    (-saved).with_noun("pass more", "passes more")
  } else {
    "as many passes"
  }

  var shifted = 0
  for animal, end in after.ends {
    if end != before.ends[animal] { shifted += 1 }
  }

  pens = if shifted == 0 {
    "every animal keeps its pen"
  } else {
    shifted.with_noun("animal changes pens", "animals change pens")
  }

  "{passes}, and {pens}"
}

// Rounds up to a whole minute.
pub fn time_at_gate(passes: Int, seconds_a_pass: Int) -> Text {
  minutes = (passes * seconds_a_pass).ceil_div(60)
  if minutes < 60 { "{minutes} min" } else { "{minutes / 60} h {minutes % 60} min" }
}

expect time_at_gate(1, 15) == "1 min"
expect time_at_gate(240, 15) == "1 h 0 min"

// Lists up to `most` items, and says how many more there are.
pub fn first_few(items: [Text], most: Size) -> Text {
  if items.size <= most { return items.join(", ") }
  "{items[..most].join(", ")} and {items.size - most} more"
}

expect first_few(["a", "b"], 2) == "a, b"
expect first_few(["a", "b", "c"], 2) == "a, b and 1 more"
