import ./fixtures { Mark, Twig, drawn_outline, paired_herd, pairs_list, tangled_list }
import ./herd_list
import ./links { links_in }
import ./pens { Outcome }
import ./rule { Rule }
import ./search { Search, shorter }
import ./warnings { leftovers, partings }

// Gives the tag of each animal's cow, or "-" if it's in no pair and "?" if that's unclear.
fn cows_in(list: Str, pairing: Pairing = :kept(Rule {})) -> Text {
  animals = paired_herd(list, pairing).animals
  cows: List<Text> = animals.map(animal => match animal.bond {
    :unclear => "?"
    :single => "-"
    :paired(_, pair) => copy animals[pair.cow.at].tag
  })

  cows.join(" ")
}

test "a pair is a cow and the calves that are kept with her" {
  expect cows_in(pairs_list) == "1 2 3 - 1 2 3 3 -"
  expect cows_in(pairs_list, :kept(Rule.of("Weight", :under(400)))) == "- 2 3 - - 2 3 - -"
  expect cows_in(pairs_list, :all_weaned) == "- - - - - - - - -"
}

test "a calf that Settings can't judge makes its mother's and its twin's pair unclear too" {
  expect cows_in(pairs_list.replace("450", ""), :kept(Rule.of("Weight", :under(400))))
    == "- 2 ? - - 2 ? ? -"
}

test "three generations, two mothers, and a mother that isn't listed or given are unclear" {
  expect cows_in(tangled_list) == "? ? ? ? ? ? ? ? 8 8"
  expect cows_in(tangled_list, :kept(Rule.word("Class", "calf"))) == "- 2 2 ? ? ? ? ? 8 8"
  expect cows_in("Tag,Dam\n1,99\n601,1\n2,3\n3,2\n4,") == "? ? ? ? -"
}

test "with no column of mothers every pair is unclear, even if every calf is weaned" {
  expect cows_in("Tag\n1\n601", each(Pairing.all_weaned, :kept(Rule {}))) == "? ?"
}

test "an animal that may only be a calf's mother isn't linked to it" {
  list = "Tag,Class,Dam\n14,cow,\n14,cow,14\n601,calf,14"
  kept = Pairing.kept(Rule.word("Class", "calf"))
  expect cows_in(list, kept) == "14 - 14"
  expect cows_in(list.replace("calf", "?"), kept) == "? - ?"
}

type Number = Int where 0 <= it < 9
type Dam = blank | unsure | tagged(Number)

fn Dam.cell(self) -> Text {
  match self {
    :blank => ""
    :unsure => "?"
    :tagged(number) => "{number}"
  }
}

test "doubt spreads along every chain of kept links, and no further" (
  rows: List<(Number, Dam, Bool?)>,
  has_rule: Bool,
) {
  lines = rows.map(((tag, dam, stays)) => "{tag},{dam.cell()},{stays.map(it => "{it}") else ""}")
  rule = if has_rule { Rule.word("Stays", "true") } else { Rule {} }
  herd = paired_herd("Tag,Dam,Stays\n0,,false\n1,0,true\n{lines.join("\n")}", :kept(rule))
  found = links_in(herd, :kept(rule))

  var unclear = Set.of(found.motherless + found.untraced)
  for link in found.kept {
    if rule.judge(herd.animals[link.calf]) != :yes
        or found.kept.any(it => it.mother == link.calf or (it.calf == link.calf and it != link)) {
      _ = unclear.add(link.calf)
    }
  }

  while found.kept.first_where(it => unclear.has(it.calf) != unclear.has(it.mother)) is some(link) {
    _ = unclear.add(link.calf)
    _ = unclear.add(link.mother)
  }

  for at, animal in herd.animals {
    own = found.kept.first_where(it => it.calf == at or it.mother == at)
    expect (animal.bond is :unclear) == unclear.has(at)
    if animal.bond is :single { expect own is none }
    :paired(role, pair) = animal.bond else continue
    expect pair.cow.at == own?.mother and (role == :cow) == (pair.cow.at == at)
    expect pair.calves.map(it => it.at)
      == found.kept.filter(it => it.mother == pair.cow.at).map(it => it.calf)
  }
}

// Cows 0 to 3 are always there, so that many of the drawn calves are in clear pairs.
fn drawn_list(calves: [(Dam, Mark, Mark)]) -> Text {
  var list = "Tag,Dam,Hide,Face\n0,,red,white\n1,,black,white\n2,,red,?\n3,,,black"
  for at, (dam, hide, face) in calves {
    list.add("\n{at + 4},{dam.cell()},{hide.name},{face.name}")
  }

  list
}

test "a plan with no condition on pairs has the same pens, passes and warnings with them known" (
  twigs: List<Twig>,
  calves: List<(Dam, Mark, Mark)>,
) {
  (branches, list) = (drawn_outline(twigs), drawn_list(calves))
  (plain, paired) = (herd_list.read(list), paired_herd(list))
  (was, now) = (Outcome(branches, Map(), plain.animals), Outcome(branches, Map(), paired.animals))
  kept = links_in(plain, :kept(Rule {})).kept
  expect now.ends == was.ends and now.flow.passes() == was.flow.passes()
  expect leftovers(branches, paired, now.ends) == leftovers(branches, plain, was.ends)
  expect partings(branches, paired, kept, now.ends) == partings(branches, plain, kept, was.ends)
}

fn put_to_pairs(edit branches: List<Branch>) {
  for edit branch in branches {
    match branch.id % 5 {
      1 | 3 => branch.rule.conditions[0].whose = :calf
      2 => branch.rule.conditions[0].whose = :cow
      4 => branch.rule = Rule.in_pair()
      else => branch.rule = Rule.not_in_pair()
    }

    if edit branch.next is :sorts(below) { put_to_pairs(edit below) }
  }
}

test "an outline of conditions on pairs splits none, and its search keeps every animal's pen" (
  twigs: List<Twig>,
  calves: List<(Dam, Mark, Mark)>,
) {
  var branches = drawn_outline(twigs[..min(twigs.size, 8)])
  put_to_pairs(edit branches)
  herd = paired_herd(drawn_list(calves))
  ends = Outcome(branches, Map(), herd.animals).ends
  expect links_in(herd, :kept(Rule {})).kept.all(link => ends[link.calf] == ends[link.mother])

  var hunt = Search(branches, herd.animals)
  while not hunt.is_done() { hunt.take_turn() }
  expect hunt.proposal() == branches or shorter(branches, hunt.proposal(), herd.animals) is not none
}
