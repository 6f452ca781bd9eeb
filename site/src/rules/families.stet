// Which pair each animal is in, where that's clear.
import ./herd { Animal, Bond, Family, Herd, Relative }
import ./pairs { Pair, Pairing, Pairs }

// Gives each animal its bond. `pairs` has to be what `pairs_in` finds for this herd and pairing.
pub fn paired_up(herd: Herd, pairing: Pairing, pairs: Pairs) -> Herd {
  // Nothing else changes.
  claim identical(result, Herd { ..herd, animals: result.animals })
  claim result.animals.size == herd.animals.size and every at, animal in result.animals {
    identical(animal, Animal { ..herd.animals[at], bond: animal.bond })
  }

  ties = ties_in(pairs.kept, herd.animals.size)
  odd = odd_ones(herd, pairing, pairs, ties)
  families = List.filled_by(ties.size, cow => family_of(cow, herd, ties, odd))
  animals = List.filled_by(ties.size, at => Animal {
    ..herd.animals[at],
    bond: bond_of(at, ties, odd, families),
  })

  Herd { ..herd, animals }
}

// The animals that one is kept with.
data Ties { mothers: List<Size> = [], calves: List<Size> = [] }

fn ties_in(kept: [Pair], head: Size) -> List<Ties> {
  var ties = List.filled(head, Ties {})
  for pair in kept {
    ties[pair.calf].mothers.push(pair.mother)
    ties[pair.mother].calves.push(pair.calf)
  }

  ties
}

// Says of each animal whether its pair is unclear on its own account.
fn odd_ones(herd: Herd, pairing: Pairing, pairs: Pairs, ties: [Ties]) -> List<Bool> {
  reported = Set.of(pairs.motherless + pairs.untraced)
  List.filled_by(ties.size, at => {
    is_unjudged = pairing is :kept(rule) and rule.judge(herd.animals[at]) == :cannot_tell
    herd.mother_column is none or reported.has(at) or match ties[at].mothers.size {
      0 => false
      1 => is_unjudged or not ties[at].calves.is_empty()
      else => true
    }
  })
}

// A chain of pairs can only go on past a cow and her calves through one of them that's odd. So
// however long it is, there's no need to look further.
fn family_of(cow: Size, herd: Herd, ties: [Ties], odd: [Bool]) -> Frozen<Family>? {
  calves = ties[cow].calves
  if calves.is_empty() or odd[cow] or calves.any(calf => odd[calf]) { return none }
  Frozen.of(Family { cow: relative(herd, cow), calves: calves.map(calf => relative(herd, calf)) })
}

fn relative(herd: Herd, at: Size) -> Relative { Relative { at, details: herd.animals[at].details } }

// `families` has each clear pair at its cow's position.
fn bond_of(at: Size, ties: [Ties], odd: [Bool], families: [Frozen<Family>?]) -> Bond {
  if odd[at] { return :unclear }
  if ties[at].mothers is [cow] { return :paired(:calf, families[cow] else return :unclear) }
  if ties[at].calves.is_empty() {
    :single
  } else {
    :paired(:cow, families[at] else return :unclear)
  }
}
