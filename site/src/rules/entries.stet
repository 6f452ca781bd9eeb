// The list of who ends in a pen.
import extra/text_order
import ./bonds { agree_on_pairs }
import ./herd { Herd, Pair, in_lookup_order }
import ./outline { PenId }

// One animal, or a cow with her calves. These are positions in the herd's list.
pub data Entry { animal: Size, calves: List<Size> = [] }

// `ends` has each animal's pen.
pub fn entries_in(pen: PenId, herd: Herd, ends: [PenId]) -> List<Entry> {
  // Each animal is listed just once in its own pen, and not in any other.
  claim if agree_on_pairs(herd.animals) {
    every at in 0..herd.animals.size { mentions(result, at) == Int(ends.get(at) == pen) }
  }

  // It's in its cow's entry just if all of their clear pair is in the pen.
  claim if agree_on_pairs(herd.animals) {
    every entry in result { is_led_rightly(entry, herd, ends) }
  }

  var entries = List<Entry>()
  for at, animal in herd.animals {
    invariant if agree_on_pairs(herd.animals) {
      every other in 0..herd.animals.size {
        mentions(entries, other)
          == Int(ends.get(other) == pen and leader_of(other, herd, ends) < at)
      }
    }

    if ends[at] != pen { continue }
    if animal.bond is :paired(role, pair) and is_together(pair, ends) {
      if role == :cow {
        prove if agree_on_pairs(herd.animals) {
          every other in 0..herd.animals.size {
            Int(other == at) + pair.calves.count(it => it.at == other)
              == Int(leader_of(other, herd, ends) == at)
          }
        }

        entries.push(Entry { animal: at, calves: pair.calves.map(it => it.at) })
      }
    } else {
      entries.push(Entry { animal: at })
    }
  }

  entries
}

fn is_together(pair: Pair, ends: [PenId]) -> Bool {
  pair.calves.all(calf => ends[calf.at] == ends[pair.cow.at])
}

// An entry as the crew reads it.
pub data Listing { label: Text, calves: List<Text> }

// `labels` has what each animal is called. A pair is looked up by its cow.
pub fn listings_of(entries: [Entry], labels: [Text]) -> List<Listing> {
  listings = entries.map(entry => Listing {
    label: labels[entry.animal],
    calves: in_lookup_order(entry.calves.map(calf => copy labels[calf])),
  })

  listings.sorted_by(it => text_order.sort_key(it.label))
}

// Even triplets get no comma, since a pen's dialog has those between its entries.
pub fn Listing.text(self) -> Text {
  if @calves.is_empty() { @label } else { "{@label} with {@calves.join(" and ")}" }
}

// The rest of this file gives the claims their words.

spec fn mentions(entries: [Entry], at: Int) -> Int {
  entries.sum(entry => Int(entry.animal == at) + entry.calves.count(calf => calf == at))
}

spec fn is_led_rightly(entry: Entry, herd: Herd, ends: [PenId]) -> Bool {
  leader_of(entry.animal, herd, ends) == entry.animal
    and every calf in entry.calves { leader_of(calf, herd, ends) == entry.animal }
}

// The animal that one should be listed under, which may be itself.
spec fn leader_of(at: Int, herd: Herd, ends: [PenId]) -> Int {
  animal = herd.animals.get(at) else return at
  :paired(_, pair) = animal.bond else return at
  is_whole = every calf in pair.calves { ends.get(calf.at) == ends.get(pair.cow.at) }
  if is_whole { pair.cow.at } else { at }
}
