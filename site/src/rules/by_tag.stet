// The list that whoever runs the gate looks a tag up in.
import extra/text_order
import ./herd { Herd, tag_key }
import ./links { labels_in }
import ./outline { PenId }
import ./pens { Load }

// `animal` is a position in the herd's list.
pub data TagEntry { key animal: Int, label: Text, pen: PenId }

// Returns the pen that "Any other tag" stands for, or none if there are no animals.
pub fn largest_pen(loads: [Load]) -> PenId? {
  claim (result is none) == every load in loads { load.members.is_empty() }
  claim if result is some(id) {
    any at, load in loads { load.id == id and is_first_largest(loads, at) }
  }

  largest = try loads.max_by(load => load.members.size)
  if largest.members.is_empty() { none } else { largest.id }
}

// `tag` is what the gate sees, where all that have none look alike.
pub data Wearer { animal: Int, tag: Text?, label: Text }

// Returns the whole herd in the order of a pen's list, which no change to the outline affects.
pub fn wearers_in(herd: Herd) -> List<Wearer> {
  claim every at in 0..herd.animals.size { result.count(it => it.animal == at) == 1 }
  claim every it in result {
    herd.animals.get(it.animal) is some(animal)
      and it.tag == tag_key(animal.cells[herd.tag_column])
      and (it.label == animal.tag or it.label == "{animal.tag}'s calf")
  }

  labels = labels_in(herd)
  wearers = List.filled_by(herd.animals.size, animal => Wearer {
    animal,
    tag: tag_key(herd.animals[animal].cells[herd.tag_column]),
    label: labels[animal],
  })

  wearers.sorted_by(it => text_order.sort_key(it.label))
}

// `ends` has each animal's pen.
pub fn tag_entries(wearers: [Wearer], largest: PenId, ends: [PenId]) -> List<TagEntry> {
  // Just those whose tag is worn outside the largest pen are listed, each once and with its pen.
  claim every at: Int {
    result.count(entry => entry.animal == at)
      == wearers.count(it => it.animal == at and is_worn_outside(it.tag, largest, wearers, ends))
  }

  claim every entry in result { ends.get(entry.animal) == entry.pen }

  // Nobody is sent astray. An animal has its own entry, or else it ends in the largest pen with all
  // who wear its tag.
  claim every it in wearers {
    (any entry in result { entry.animal == it.animal and entry.label == it.label })
      or (every other in wearers {
        if other.tag == it.tag { ends.get(other.animal) == largest }
      })
  }

  // An animal in the largest pen is listed too if it could be taken for one that goes elsewhere.
  elsewhere = Set.of(wearers.filter(it => ends[it.animal] != largest).map(it => copy it.tag))
  prove every it in wearers {
    (ends.get(it.animal) != largest or elsewhere.has(it.tag))
      == is_worn_outside(it.tag, largest, wearers, ends)
  }

  wearers
    .filter(it => ends[it.animal] != largest or elsewhere.has(it.tag))
    .map(it => TagEntry { animal: it.animal, label: it.label, pen: ends[it.animal] })
}

// The rest of this file gives the claims their words.

spec fn is_first_largest(loads: [Load], at: Int) -> Bool {
  head = loads[at].members.size
  every other, load in loads {
    if other < at { load.members.size < head } else { load.members.size <= head }
  }
}

spec fn is_worn_outside(tag: Text?, pen: PenId, wearers: [Wearer], ends: [PenId]) -> Bool {
  any it in wearers { it.tag == tag and ends.get(it.animal) != pen }
}
