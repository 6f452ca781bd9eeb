// Calves and their mothers, as their tags link them. bonds.stet makes pairs of these links.
import json { Json }
import ./herd { Animal, Herd, key_of, tag_key }
import ./outline { PenId }
import ./rule { Rule }

// Either every calf is weaned today, or those that fit a rule stay with their mothers.
pub type Pairing = all_weaned | kept(rule: Rule)
pub Pairing is Json

// One calf and its mother, as positions in the herd's list. A cow with twins has two links.
pub data Link { calf: Size, mother: Size }

// `motherless` has the calves that should stay with a mother whose tag isn't in the list.
// `untraced` has those that should stay with one, but give no tag for her.
// In a `doubtful` link, the mother wears her own dam's number, so she may only be the calf's
// sister.
pub data Links {
  kept: List<Link> = [],
  motherless: List<Size> = [],
  untraced: List<Size> = [],
  doubtful: List<Link> = [],
}

// A calf that the rule can't judge is kept, since a needless warning costs less than a missed one.
fn Pairing.keeps(self, calf: Animal) -> Bool { self is :kept(rule) and rule.judge(calf) != :no }

// Most cows have a blank under Dam, so it's only taken for a calf's if a pair rule says so.
fn Pairing.picks_out(self, animal: Animal) -> Bool {
  self is :kept(rule) and not rule.conditions.is_empty() and rule.judge(animal) == :yes
}

// If two cows wear the tag that a calf names, it's linked to both.
pub fn links_in(herd: Herd, pairing: Pairing) -> Links {
  // No link is dropped, made up or counted twice.
  claim every link: Link {
    result.kept.count_of(link) == Int(stay_together(herd, pairing, link))
  }

  claim every calf: Size {
    result.motherless.has(calf) == is_motherless(herd, pairing, calf)
  }

  claim every calf: Size {
    result.untraced.has(calf) == is_untraced(herd, pairing, calf)
  }

  // With every pair kept, an animal with anything under Dam is linked, reported or a mother itself.
  claim every calf in 0..herd.animals.size {
    if pairing == :kept(Rule {}) and has_dam_filled(herd, calf) {
      result.untraced.has(calf)
        or result.motherless.has(calf)
        or (any link in result.kept { link.calf == calf })
        or (any other in 0..herd.animals.size { names(herd, other, calf) })
    }
  }

  // No calf that needs its mother goes unmentioned, and none passes for its own mother.
  claim every calf in 0..herd.animals.size {
    if needs_mother(herd, pairing, calf) {
      result.motherless.has(calf) or any link in result.kept { link.calf == calf }
    }
  }

  claim every link in result.kept { link.calf != link.mother }

  // No animal that could be a calf's mother is overlooked, and no other is suspected.
  claim every link: Link {
    (result.kept.has(link) or result.doubtful.has(link))
      == (needs_mother(herd, pairing, link.calf) and names(herd, link.calf, link.mother))
  }

  wearers = wearers_by_tag(herd, :own)
  var links = Links {}
  for calf, animal in herd.animals {
    invariant every link: Link {
      links.kept.count_of(link) == Int(link.calf < calf and stay_together(herd, pairing, link))
    }

    invariant every other: Size {
      links.motherless.has(other) == (other < calf and is_motherless(herd, pairing, other))
    }

    tag = tag_in(animal, herd.mother_column) else continue
    if not pairing.keeps(animal) { continue }
    if wearers.get(tag) is some(mothers) {
      prove is_mother(herd, mothers[0], calf)
      spec earlier = links.kept
      for done, mother in mothers {
        invariant every link: Link {
          links.kept.count_of(link)
            == earlier.count_of(link)
              + (if link.calf == calf { mothers[..done].count_of(link.mother) } else { 0 })
        }

        links.kept.push(Link { calf, mother })
      }
    } else {
      links.motherless.push(calf)
    }
  }

  Links {
    ..links,
    untraced: untraced_calves(herd, pairing),
    doubtful: doubtful_links(herd, pairing),
  }
}

fn untraced_calves(herd: Herd, pairing: Pairing) -> List<Size> {
  claim every calf: Size { result.has(calf) == is_untraced(herd, pairing, calf) }

  column = herd.mother_column else return []
  dams = Set.of(herd.animals.filter_map(animal => tag_in(animal, column)))
  var calves = List<Size>()
  for calf, animal in herd.animals {
    invariant every other: Size {
      calves.has(other) == (other < calf and is_untraced(herd, pairing, other))
    }

    if tag_in(animal, column) is not none or not pairing.keeps(animal) { continue }
    if tag_in(animal, herd.tag_column) is some(tag) and dams.has(tag) { continue }
    if key_of(animal.cells[column]) != "" or pairing.picks_out(animal) { calves.push(calf) }
  }

  calves
}

fn doubtful_links(herd: Herd, pairing: Pairing) -> List<Link> {
  claim every link: Link {
    result.count_of(link) == Int(is_doubtful(herd, pairing, link))
  }

  borrowers = wearers_by_tag(herd, :borrowed)
  var links = List<Link>()
  for calf, animal in herd.animals {
    invariant every link: Link {
      links.count_of(link) == Int(link.calf < calf and is_doubtful(herd, pairing, link))
    }

    tag = tag_in(animal, herd.mother_column) else continue
    if not pairing.keeps(animal) { continue }
    others = borrowers.get(tag) else continue
    spec earlier = links
    for done, mother in others {
      invariant every link: Link {
        links.count_of(link)
          == earlier.count_of(link)
            + (if link.calf == calf and link.mother != calf {
              others[..done].count_of(link.mother)
            } else {
              0
            })
      }

      if mother != calf { links.push(Link { calf, mother }) }
    }
  }

  links
}

// Many ranches give a calf its mother's number. An animal that names its own tag has borrowed it.
type Wearing = own | borrowed

fn wearers_by_tag(herd: Herd, wearing: Wearing) -> Map<Text, List<Size>> {
  claim every tag: Text {
    every at: Size {
      (result.get(tag) else []).count_of(at) == Int(wears(herd, at, tag, wearing))
    }
  }

  claim every _, animals in result { not animals.is_empty() }

  var wearers = Map<Text, List<Size>>()
  for at, animal in herd.animals {
    invariant every worn: Text {
      every cow: Size {
        (wearers.get(worn) else []).count_of(cow)
          == Int(cow < at and wears(herd, cow, worn, wearing))
      }
    }

    tag = tag_in(animal, herd.tag_column) else continue
    names_itself = tag_in(animal, herd.mother_column) == tag
    if names_itself == (wearing == :borrowed) { wearers.get_or_insert(tag, []).push(at) }
  }

  wearers
}

// Returns the first animal to wear each tag that's listed twice, as when a row is pasted again.
pub fn repeated_tags(herd: Herd) -> List<Int> {
  wearers_by_tag(herd, :own)
    .values()
    .filter(wearers => wearers.size > 1)
    .map(wearers => Int(wearers[0]))
}

// Returns what each animal is called in its pen's list.
pub fn labels_in(herd: Herd) -> List<Text> {
  claim result.size == herd.animals.size and every at, animal in herd.animals {
    result[at] == if has_mothers_tag(herd, at) { "{animal.tag}'s calf" } else { animal.tag }
  }

  owners = wearers_by_tag(herd, :own)
  var labels = List<Text>()
  for at, animal in herd.animals {
    labels.push(animal.tag)
    tag = tag_in(animal, herd.mother_column) else continue
    mothers = owners.get(tag) else continue
    prove is_mother(herd, mothers[0], at)
    if tag_in(animal, herd.tag_column) == tag { labels[at] = "{animal.tag}'s calf" }
  }

  labels
}

fn tag_in(animal: Animal, column: Size?) -> Text? { tag_key(animal.cells[try column]) }

// `ends` has each animal's pen.
pub fn apart(links: [Link], ends: [PenId]) -> List<Link> {
  claim every link: Link {
    result.has(link) == (links.has(link) and ends.get(link.calf) != ends.get(link.mother))
  }

  links.filter(link => ends[link.calf] != ends[link.mother])
}

// The rest of this file gives the claims their words.

pub spec fn stay_together(herd: Herd, pairing: Pairing, link: Link) -> Bool {
  needs_mother(herd, pairing, link.calf) and is_mother(herd, link.mother, link.calf)
}

spec fn is_motherless(herd: Herd, pairing: Pairing, calf: Int) -> Bool {
  needs_mother(herd, pairing, calf)
    and every mother in 0..herd.animals.size { not is_mother(herd, mother, calf) }
}

spec fn is_untraced(herd: Herd, pairing: Pairing, calf: Int) -> Bool {
  :kept(rule) = pairing else return false
  animal = herd.animals.get(calf) else return false
  herd.mother_column is not none
    and tag_at(herd, calf, herd.mother_column) is none
    and (every other in 0..herd.animals.size { not names(herd, other, calf) })
    and if has_dam_filled(herd, calf) {
      rule.judge(animal) is :yes | :cannot_tell
    } else {
      rule.conditions.size >= 1 and rule.judge(animal) == :yes
    }
}

spec fn has_dam_filled(herd: Herd, row: Int) -> Bool {
  herd.mother_column is some(column)
    and herd.animals.get(row) is some(animal)
    and animal.cells.get(column) is some(cell)
    and key_of(cell) != ""
}

// Whether the animal names a mother, and isn't surely being weaned.
spec fn needs_mother(herd: Herd, pairing: Pairing, calf: Int) -> Bool {
  tag_at(herd, calf, herd.mother_column) is not none and match pairing {
    :all_weaned => false
    :kept(rule) => rule.judge(herd.animals[calf]) is :yes | :cannot_tell
  }
}

// Whether the calf gives the other animal's tag as its mother's.
spec fn names(herd: Herd, calf: Int, other: Int) -> Bool {
  calf != other
    and tag_at(herd, calf, herd.mother_column) is some(tag)
    and tag_at(herd, other, herd.tag_column) == tag
}

spec fn is_mother(herd: Herd, mother: Int, calf: Int) -> Bool {
  tag_at(herd, calf, herd.mother_column) is some(tag) and wears(herd, mother, tag, :own)
}

spec fn is_doubtful(herd: Herd, pairing: Pairing, link: Link) -> Bool {
  needs_mother(herd, pairing, link.calf)
    and names(herd, link.calf, link.mother)
    and not is_mother(herd, link.mother, link.calf)
}

spec fn has_mothers_tag(herd: Herd, calf: Int) -> Bool {
  tag_at(herd, calf, herd.tag_column) == tag_at(herd, calf, herd.mother_column)
    and any mother in 0..herd.animals.size { is_mother(herd, mother, calf) }
}

// Whether the animal wears the tag, either as its own or as one borrowed from its mother.
spec fn wears(herd: Herd, at: Int, tag: Str, wearing: Wearing) -> Bool {
  tag_at(herd, at, herd.tag_column) == tag
    and (tag_at(herd, at, herd.mother_column) == tag) == (wearing == :borrowed)
}

spec fn tag_at(herd: Herd, row: Int, column: Size?) -> Text? {
  tag_key(try (try herd.animals.get(row)).cells.get(try column))
}
