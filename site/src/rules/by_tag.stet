// The list that whoever runs the gate looks a tag up in.
import extra/text_order
import ./herd { Herd, tag_key }
import ./outline { PenId }
import ./pairs { labels_in }
import ./pens { Load }

// `animal` is a position in the herd's list.
pub data TagEntry { key animal: Int, label: Text, pen: PenId }

// Returns the pen that "Any other tag" stands for, or none if there are no animals.
pub fn largest_pen(loads: [Load]) -> PenId? {
  largest = try loads.max_by(load => load.members.size)
  if largest.members.is_empty() { none } else { largest.id }
}

// `tag` is what the gate sees, where all that have none look alike.
pub data Wearer { animal: Int, tag: Text?, label: Text }

// Returns the whole herd in the order of a pen's list, which no change to the outline affects.
pub fn wearers_in(herd: Herd) -> List<Wearer> {
  labels = labels_in(herd)
  wearers = List.filled_by(herd.animals.size, animal => Wearer {
    animal,
    tag: tag_key(herd.animals[animal].cells[herd.tag_column]),
    label: labels[animal],
  })

  wearers.sorted_by(it => text_order.sort_key(it.label))
}

// `ends` has each animal's pen.
pub fn tag_entries(wearers: [Wearer], largest: PenId, ends: [PenId]) -> List<TagEntry> {
  // An animal in the largest pen is listed too if it could be taken for one that goes elsewhere.
  elsewhere = Set.of(wearers.filter(it => ends[it.animal] != largest).map(it => copy it.tag))
  wearers
    .filter(it => ends[it.animal] != largest or elsewhere.has(it.tag))
    .map(it => TagEntry { animal: it.animal, label: it.label, pen: ends[it.animal] })
}
