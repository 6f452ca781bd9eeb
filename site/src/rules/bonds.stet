// Which pair each animal is in, where that's clear.
import ./herd { Animal, Bond, Herd, Pair, Relative, Role }
import ./links { Link, Links, Pairing }
import ./outline { Branch }
import ./route { ends_in }
import ./rule { Condition }

// Gives each animal its bond. `links` has to be what `links_in` finds for this herd and pairing.
pub fn paired_up(herd: Herd, pairing: Pairing, links: Links) -> Herd {
  // Nothing else changes.
  claim identical(result, Herd { ..herd, animals: result.animals })
  claim result.animals.size == herd.animals.size and every at, animal in result.animals {
    identical(animal, Animal { ..herd.animals[at], bond: animal.bond })
  }

  // A cow and her calf are in one clear pair, or else both are unclear. So doubt runs the length of
  // any chain.
  claim every link in links.kept {
    are_bonded(result.animals[link.mother], result.animals[link.calf])
  }

  claim every at, animal in result.animals { is_bond_of(animal.bond, at, herd, pairing, links) }
  claim agree_on_pairs(result.animals) by { bonds_agree(result.animals, herd, pairing, links) }

  ties = ties_in(links.kept, herd.animals.size)
  odd = odd_ones(herd, pairing, links, ties)
  pairs = List.filled_by(ties.size, cow => pair_of(cow, herd, ties, odd))
  prove every cow, found in pairs {
    if found is some(pair) {
      pair.cow.at == cow and is_pair(pair, herd, links.kept)
    } else {
      ties[cow].calves.is_empty() or has_odd_one(herd, pairing, links, cow)
    }
  }

  // A cow and her calf both take their bonds from her place in `pairs`.
  prove every link in links.kept {
    ties[link.mother].calves.has(link.calf)
      and (odd[link.calf] or (ties[link.calf].mothers is [only] and only == link.mother))
      and (odd[link.mother] or ties[link.mother].mothers.is_empty())
      and if odd[link.calf] or odd[link.mother] { pairs[link.mother] is none }
  }

  animals = List.filled_by(ties.size, at => Animal {
    ..herd.animals[at],
    bond: bond_of(at, ties, odd, pairs),
  })

  Herd { ..herd, animals }
}

// The animals that one is kept with.
data Ties { mothers: List<Size> = [], calves: List<Size> = [] }

fn ties_in(kept: [Link], head: Size) -> List<Ties> {
  claim result.size == head and are_ties_of(result, kept)

  var ties = List.filled(head, Ties {})
  for done, link in kept {
    invariant ties.size == head and are_ties_of(ties, kept[..done])

    ties[link.calf].mothers.push(link.mother)
    ties[link.mother].calves.push(link.calf)
  }

  ties
}

// Says of each animal whether its pair is unclear on its own account.
fn odd_ones(herd: Herd, pairing: Pairing, links: Links, ties: [Ties]) -> List<Bool> {
  proved require ties.size == herd.animals.size and are_ties_of(ties, links.kept)
  claim result.size == ties.size
    and every at, it in result { it == is_odd(herd, pairing, links, at) }

  reported = Set.of(links.motherless + links.untraced)
  List.filled_by(ties.size, at => {
    is_unjudged = pairing is :kept(rule) and rule.judge(herd.animals[at]) == :cannot_tell
    herd.mother_column is none or reported.has(at) or match ties[at].mothers.size {
      0 => false
      1 => is_unjudged or not ties[at].calves.is_empty()
      else => true
    }
  })
}

// A chain of links can only go on past a cow and her calves through one of them that's odd. So
// however long it is, there's no need to look further.
fn pair_of(cow: Size, herd: Herd, ties: [Ties], odd: [Bool]) -> Frozen<Pair>? {
  claim if result is some(pair) {
    every calf: Size {
      pair.calves.count(it => it.at == calf) == ties[cow].calves.count_of(calf)
    }
  }

  calves = ties[cow].calves
  if calves.is_empty() or odd[cow] or calves.any(calf => odd[calf]) { return none }
  Frozen.of(Pair { cow: relative(herd, cow), calves: calves.map(calf => relative(herd, calf)) })
}

fn relative(herd: Herd, at: Size) -> Relative { Relative { at, details: herd.animals[at].details } }

// `pairs` has each clear pair at its cow's position.
fn bond_of(at: Size, ties: [Ties], odd: [Bool], pairs: [Frozen<Pair>?]) -> Bond {
  if odd[at] { return :unclear }
  if ties[at].mothers is [cow] { return :paired(:calf, pairs[cow] else return :unclear) }
  if ties[at].calves.is_empty() { :single } else { :paired(:cow, pairs[at] else return :unclear) }
}

// Each condition on pairs gives a cow and her calf the same answer.
pub proof fn answers_alike(condition: Condition, cow: Animal, calf: Animal) {
  require are_bonded(cow, calf) and condition.is_about_pair()
  claim condition.judge(cow) == condition.judge(calf)
}

// So an outline that's made only of those never splits a pair, even into the leftover pen.
pub proof fn never_splits(branches: [Branch], cow: Animal, calf: Animal) {
  require are_bonded(cow, calf) and asks_only(branches, about_pairs: true)
  claim ends_in(branches, cow) == ends_in(branches, calf)

  prove every branch in branches { branch.rule.judge(cow) == branch.rule.judge(calf) }

  at = branches.find_where(branch => branch.rule.judge(cow) != :no) else return
  if branches[at].next is :sorts(below) { never_splits(below, cow, calf) }
}

// An outline that has none of them pens an animal in the same place, whatever its bond.
pub proof fn ignores_bonds(branches: [Branch], animal: Animal, other: Animal) {
  require identical(animal.details, other.details) and asks_only(branches, about_pairs: false)
  claim ends_in(branches, animal) == ends_in(branches, other)

  prove every branch in branches { branch.rule.judge(animal) == branch.rule.judge(other) }

  at = branches.find_where(branch => branch.rule.judge(animal) != :no) else return
  if branches[at].next is :sorts(below) { ignores_bonds(below, animal, other) }
}

proof fn bonds_agree(animals: [Animal], herd: Herd, pairing: Pairing, links: Links) {
  require every link in links.kept {
    link.mother < animals.size
      and link.calf < animals.size
      and are_bonded(animals[link.mother], animals[link.calf])
  }

  require every at, animal in animals { is_bond_of(animal.bond, at, herd, pairing, links) }
  claim agree_on_pairs(animals)
}

// The rest of this file gives the claims their words.

spec fn asks_only(branches: [Branch], about_pairs: Bool) -> Bool {
  every branch in branches {
    (every it in branch.rule.conditions { it.is_about_pair() == about_pairs })
      and if branch.next is :sorts(below) { asks_only(below, about_pairs) }
  }
}

spec fn are_bonded(cow: Animal, calf: Animal) -> Bool {
  match (cow.bond, calf.bond) {
    (:unclear, :unclear) => true
    (:paired(:cow, hers), :paired(:calf, its)) => identical(hers, its)
    else => false
  }
}

// Whether each paired animal is in its own pair just once, and all those in it have that pair.
pub spec fn agree_on_pairs(animals: [Animal]) -> Bool {
  every at, animal in animals {
    if animal.bond is :paired(role, pair) {
      (pair.cow.at == at) == (role == :cow)
        and pair.calves.count(it => it.at == at) == Int(role == :calf)
        and has_bond(animals, pair.cow.at, :cow, pair)
        and every calf in pair.calves { has_bond(animals, calf.at, :calf, pair) }
    }
  }
}

spec fn has_bond(animals: [Animal], at: Size, role: Role, pair: Pair) -> Bool {
  at < animals.size
    and animals[at].bond is :paired(its_role, its_pair)
    and its_role == role
    and identical(its_pair.value, pair)
}

// Whether the animal's pair is unclear, whoever it's linked to.
spec fn is_odd(herd: Herd, pairing: Pairing, links: Links, at: Size) -> Bool {
  mothers = links.kept.count(it => it.calf == at)
  is_unjudged = pairing is :kept(rule)
    and herd.animals.get(at) is some(animal)
    and rule.judge(animal) == :cannot_tell
  herd.mother_column is none
    or links.untraced.has(at)
    or links.motherless.has(at)
    or (mothers > 0 and is_unjudged)
    or mothers > 1
    or (mothers > 0 and links.kept.count(it => it.mother == at) > 0)
}

spec fn has_odd_one(herd: Herd, pairing: Pairing, links: Links, cow: Size) -> Bool {
  is_odd(herd, pairing, links, cow) or any link in links.kept {
    link.mother == cow and is_odd(herd, pairing, links, link.calf)
  }
}

spec fn is_bond_of(bond: Bond, at: Size, herd: Herd, pairing: Pairing, links: Links) -> Bool {
  if is_odd(herd, pairing, links, at) { return bond is :unclear }
  match bond {
    // Any other is unclear only on account of its mother, its twin or its calf.
    :unclear => any own in links.kept {
      (own.calf == at or own.mother == at) and has_odd_one(herd, pairing, links, own.mother)
    }
    :single => every link in links.kept { link.calf != at and link.mother != at }
    :paired(:cow, pair) => is_pair(pair, herd, links.kept) and pair.cow.at == at
    :paired(:calf, pair) =>
      is_pair(pair, herd, links.kept) and pair.calves.count(it => it.at == at) == 1
  }
}

// Whether it has just the calves that are kept with its cow, and each animal's own details.
spec fn is_pair(pair: Pair, herd: Herd, kept: [Link]) -> Bool {
  not pair.calves.is_empty()
    and is_from(herd, pair.cow)
    and (every calf in pair.calves {
      is_from(herd, calf) and kept.has(Link { calf: calf.at, mother: pair.cow.at })
    })
    and every calf: Size {
      pair.calves.count(it => it.at == calf) == kept.count_of(Link { calf, mother: pair.cow.at })
    }
}

spec fn is_from(herd: Herd, member: Relative) -> Bool {
  member.at < herd.animals.size and identical(member.details, herd.animals[member.at].details)
}

spec fn are_ties_of(ties: [Ties], kept: [Link]) -> Bool {
  (every link in kept { link.calf < ties.size and link.mother < ties.size })
    and every at, own in ties {
      own.mothers.size == kept.count(it => it.calf == at)
        and own.calves.size == kept.count(it => it.mother == at)
        and (every calf in own.calves { kept.has(Link { calf, mother: at }) })
        and (every mother in own.mothers { kept.has(Link { calf: at, mother }) })
        and every other: Size {
          own.mothers.count_of(other) == kept.count_of(Link { calf: at, mother: other })
            and own.calves.count_of(other) == kept.count_of(Link { calf: other, mother: at })
        }
    }
}
