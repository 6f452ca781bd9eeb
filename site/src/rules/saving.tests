import ./edits { remove_branch, write_branch }
import ./fixtures { Choice, Twig, drawn_outline, five_head }
import ./moves { Place }
import ./outline { Outline }
import ./rule { Rule }

// Branch 1 ends in pen 1.
fn one_branch() -> Plan {
  var day = Plan.blank(five_head)
  _ = write_branch(edit day, :added(Place {}), "Cows", Rule.word("Class", "cow"), :to_new_pen)
  day
}

fn Sitting.save(edit self, topic: Topic, now: Plan, problem: Str? = none) -> Answer {
  answer = @answer(topic, problem, now, Outcome(now.outline.branches, now.pens, []))
  @press(answer, now)
  answer
}

test "Save warns once for each change by another tab, and a refusal doesn't count as a warning" {
  var day = one_branch(), sitting = Sitting(one_branch())
  expect sitting.save(:whole_plan, day) == :go_ahead
  day.title = "Saturday"
  expect sitting.save(:whole_plan, day, problem: "Unfinished") == :refuse("Unfinished")
  expect sitting.save(:whole_plan, day) == :warn
  day.title = "Sunday"
  expect sitting.save(:whole_plan, day) == :warn
  expect sitting.save(:whole_plan, day) == :go_ahead
}

test "a loss is given before the fields' problem, and that before a pen that has gone" {
  var day = one_branch(), sitting = Sitting(one_branch())
  topic = Topic.branch(:existing(1), :to_pen(9))
  expect sitting.save(topic, day) is :refuse(pen) and pen.starts_with("That pen has been removed")
  expect sitting.save(topic, day, problem: "Unfinished") == :refuse("Unfinished")
  remove_branch(edit day, 1)
  expect sitting.save(topic, day, problem: "Unfinished") is :refuse(why)
    and why.starts_with("The branch has been removed")
}

test "a branch has a place exactly when writing it puts it in the outline" (
  twigs: List<Twig>,
  id: Choice,
) {
  branches = drawn_outline(twigs[..min(twigs.size, 8)])
  var day = Plan { ..Plan.blank(""), outline: Outline.checked(branches) else panic("ids") }
  target = each(Target.existing(id), :added(Place { parent: id }), :added(Place { before: id }))
  expected = has_place(target, day)
  written = write_branch(edit day, target, "New", Rule {}, :to_new_pen)
  expect (branch_in(day, written) is not none) == expected
}
