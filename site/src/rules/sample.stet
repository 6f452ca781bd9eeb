// A made-up ranch. Its plan is in the order that first came to mind, so there's something to mend.
import ./lifts { Origins }
import ./outline { Branch, Next, Outline, PenId, flatten, leftover_pen }
import ./pens { Pen }
import ./plan { Plan }
import ./rule { Rule }

const herd_file: [u8] = embed "sample_herd.csv"

table Yard | title: Str   | room: Int {
  bulls    | "Bull pen"   | 6
  loadout  | "Loadout"    | 16
  creek    | "Creek trap" | 20
  meadow   | "Hay meadow" | 120
  barn     | "Barn lot"   | 25
  south    | "South lot"  | 35
  north    | "North lot"  | 55
}

fn Yard.id(self) -> PenId { Int(self) + 1 }
fn into(yard: Yard) -> Next { :pen(yard.id()) }

pub fn sample_plan() -> Plan {
  var pens = Map<PenId, Pen>()
  pens[leftover_pen] = Pen { name: "Leftover pen" }
  for yard in Yard.all { pens[yard.id()] = Pen { name: yard.title, room: yard.room } }
  Plan {
    title: "Fall sort on a sample ranch",
    herd_list: herd_file.utf8_lossy(),
    outline: Outline([bulls(), cows(), calves()]),
    pens,
    pairing: :kept(Rule.of("Late", :marked)),
  }
}

// Trying other orders, or removing a line, writes nothing that would be missed.
pub fn has_own_work(day: Plan) -> Bool {
  sample = sample_plan()
  lines = flatten(sample.outline.branches).map(without_below)
  (was, now) = (Origins(sample.outline.branches), Origins(day.outline.branches))
  for branch in flatten(day.outline.branches) {
    // What a branch has taken along from its bunch was written by Show me.
    taken = was.taken_along(branch.id, now.over(branch.id))
    var line = without_below(branch)
    line.rule.conditions.retain(condition => not taken.has(condition))
    if not lines.has(line) { return true }
  }

  Plan { ..day, outline: sample.outline } != sample
}

fn without_below(line: Branch) -> Branch {
  if line.next is :sorts(_) { Branch { ..line, next: :sorts([]) } } else { line }
}

fn bulls() -> Branch { branch(1, "Bulls", Rule.word("Class", "bull"), into(:bulls)) }

fn cows() -> Branch {
  branch(
    2,
    "Cows",
    Rule.word("Class", "cow"),
    :sorts([
      branch(3, "Open cows", Rule.word("Preg", "open"), into(:loadout)),
      branch(4, "Old cows", Rule.of("Age", :at_least(11)), into(:loadout)),
      branch(5, "Late calvers", Rule.of("Late", :marked), into(:creek)),
      branch(6, "Bred cows", bred_and_sound(), into(:meadow)),
    ]),
  )
}

// This spells out all that it wants, so that it takes the same cows wherever it's moved.
fn bred_and_sound() -> Rule {
  parts = [Rule.word("Preg", "bred"), Rule.of("Age", :under(11)), Rule.of("Late", :unmarked)]
  Rule { conditions: parts.flat_map(part => part.conditions) }
}

fn calves() -> Branch {
  heifers: List<Branch> = [
    branch(10, "Replacements", Rule.of("Weight", :at_least(530)), into(:barn)),
    branch(11, "Sale heifers", Rule.of("Weight", :under(530)), into(:south)),
  ]
  branch(
    7,
    "Calves",
    Rule.word("Class", "calf"),
    :sorts([
      branch(8, "Late calves", Rule.of("Late", :marked), into(:creek)),
      branch(9, "Heifers", Rule.word("Sex", "heifer"), :sorts(heifers)),
      branch(12, "Steers", Rule.word("Sex", "steer"), into(:north)),
    ]),
  )
}

fn branch(id: Int, name: Str, take rule: Rule, take next: Next) -> Branch {
  Branch { id, name, rule, next }
}
