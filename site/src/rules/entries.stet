// The list of who ends in a pen.
import extra/text_order
import ./herd { Family, Herd, in_lookup_order }
import ./outline { PenId }

// One animal, or a cow with her calves. These are positions in the herd's list.
pub data Entry { animal: Size, calves: List<Size> = [] }

// `ends` has each animal's pen.
pub fn entries_in(pen: PenId, herd: Herd, ends: [PenId]) -> List<Entry> {
  var entries = List<Entry>()
  for at, animal in herd.animals {
    if ends[at] != pen { continue }
    if animal.bond is :paired(role, family) and is_together(family, ends) {
      if role == :cow {
        entries.push(Entry { animal: at, calves: family.calves.map(it => it.at) })
      }
    } else {
      entries.push(Entry { animal: at })
    }
  }

  entries
}

fn is_together(family: Family, ends: [PenId]) -> Bool {
  family.calves.all(calf => ends[calf.at] == ends[family.cow.at])
}

// An entry as the crew reads it.
pub data Listing { label: Text, calves: List<Text> }

// `labels` has what each animal is called. A pair is looked up by its cow.
pub fn listings_of(entries: [Entry], labels: [Text]) -> List<Listing> {
  listings = entries.map(entry => Listing {
    label: labels[entry.animal],
    calves: in_lookup_order(entry.calves.map(calf => copy labels[calf])),
  })

  listings.sorted_by(it => text_order.sort_key(it.label))
}

// Even triplets get no comma, since a pen's dialog has those between its entries.
pub fn Listing.text(self) -> Text {
  if @calves.is_empty() { @label } else { "{@label} with {@calves.join(" and ")}" }
}
