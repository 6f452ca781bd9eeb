// The list that whoever runs the gate looks a tag up in.
import extra/text_order
import ./outline { PenId }
import ./pens { Load }

// `animal` is a position in the herd's list.
pub data TagEntry { key animal: Int, label: Text, pen: PenId }

// Returns the pen that "Any other tag" stands for, or none if there are no animals.
pub fn largest_pen(loads: [Load]) -> PenId? {
  largest = try loads.max_by(load => load.members.size)
  if largest.members.is_empty() { none } else { largest.id }
}

// `labels` has what each animal is called, and `ends` has its pen.
pub fn tag_entries(largest: PenId, labels: [Text], ends: [PenId]) -> List<TagEntry> {
  var entries = List<TagEntry>()
  for animal, pen in ends {
    if pen != largest {
      entries.push(TagEntry { animal, label: labels[animal], pen })
    }
  }

  entries.sorted_by(entry => text_order.sort_key(entry.label))
}
