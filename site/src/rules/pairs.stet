// Calves and their mothers.
import json { Json }
import ./herd { Animal, Detail, Herd }
import ./outline { PenId }
import ./rule { Rule }

// Either every calf is weaned today, or those that fit a rule stay with their mothers.
pub type Pairing = all_weaned | kept(rule: Rule)
pub Pairing is Json

// These are positions in the herd's list.
pub data Pair { calf: Size, mother: Size }

// `motherless` has the calves that should stay with a mother whose tag isn't in the list.
pub data Pairs { kept: List<Pair> = [], motherless: List<Size> = [] }

// A calf that the rule can't judge is kept, since a needless warning costs less than a missed one.
fn Pairing.keeps(self, calf: Animal) -> Bool { self is :kept(rule) and rule.judge(calf) != :no }

// If two cows wear the tag that a calf names, it's paired with both.
pub fn pairs_in(herd: Herd, pairing: Pairing) -> Pairs {
  wearers = mothers_by_tag(herd)
  var pairs = Pairs {}
  for calf, animal in herd.animals {
    tag = word_in(animal, herd.mother_column) else continue
    if not pairing.keeps(animal) { continue }
    if wearers.get(tag) is some(mothers) {
      for mother in mothers { pairs.kept.push(Pair { calf, mother }) }
    } else {
      pairs.motherless.push(calf)
    }
  }

  pairs
}

// Many ranches give a calf its mother's number, so an animal that names its own tag is left out.
fn mothers_by_tag(herd: Herd) -> Map<Text, List<Size>> {
  var wearers = Map<Text, List<Size>>()
  for at, animal in herd.animals {
    tag = word_in(animal, herd.tag_column) else continue
    if word_in(animal, herd.mother_column) != tag { wearers.get_or_insert(tag, []).push(at) }
  }

  wearers
}

// Returns the first animal to wear each tag that's listed twice, as when a row is pasted again.
pub fn repeated_tags(herd: Herd) -> List<Int> {
  mothers_by_tag(herd).values().filter(wearers => wearers.size > 1).map(wearers => Int(wearers[0]))
}

fn word_in(animal: Animal, column: Size?) -> Text? {
  :word(key, _) = Detail.of(animal.cells[try column]) else return none
  key
}

// `ends` has each animal's pen.
pub fn apart(pairs: [Pair], ends: [PenId]) -> List<Pair> {
  claim every pair: Pair {
    result.has(pair) == (pairs.has(pair) and ends.get(pair.calf) != ends.get(pair.mother))
  }

  pairs.filter(pair => ends[pair.calf] != ends[pair.mother])
}
