// The list that whoever runs the gate looks a tag up in.
import extra/text_order
import ./herd { Herd, tag_key }
import ./outline { PenId }
import ./pens { Load }

// `animal` is a position in the herd's list.
pub data TagEntry { key animal: Int, label: Text, pen: PenId }

// Returns the pen that "Any other tag" stands for, or none if there are no animals.
pub fn largest_pen(loads: [Load]) -> PenId? {
  largest = try loads.max_by(load => load.members.size)
  if largest.members.is_empty() { none } else { largest.id }
}

// Returns each animal's tag as the gate sees it, where all that have none look alike.
pub fn tags_worn(herd: Herd) -> List<Text?> {
  herd.animals.map(animal => tag_key(animal.cells[herd.tag_column]))
}

// `tags`, `labels` and `ends` have what each animal wears, what it's called, and its pen.
pub fn tag_entries(largest: PenId, tags: [Text?], labels: [Text], ends: [PenId]) -> List<TagEntry> {
  // An animal in the largest pen is listed too if it could be taken for one that goes elsewhere.
  elsewhere = tags_outside(largest, tags, ends)
  var entries = List<TagEntry>()
  for animal, pen in ends {
    if elsewhere.has(tags[animal]) {
      entries.push(TagEntry { animal, label: labels[animal], pen })
    }
  }

  entries.sorted_by(entry => text_order.sort_key(entry.label))
}

fn tags_outside(pen: PenId, tags: [Text?], ends: [PenId]) -> Set<Text?> {
  var found = Set<Text?>()
  for animal, end in ends {
    if end != pen { found.add(tags[animal]) }
  }

  found
}
