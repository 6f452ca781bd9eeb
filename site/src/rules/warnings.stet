// What the rancher should look at, gathered by the line of the outline where it happens.
import ./herd { Herd }
import ./outline { Branch, BranchId, PenId, leftover_pen }
import ./pairs { Pair, apart }
import ./route { Route, Stop, route_of }

// Pairs that end up apart, and whose calves all go one way and mothers another.
pub data Parting { calves: Route, mothers: Route, pairs: List<Pair> = [] }

// `ends` has each animal's pen under these branches.
pub fn partings(branches: [Branch], herd: Herd, kept: [Pair], ends: [PenId]) -> List<Parting> {
  var found = Map<(Route, Route), Parting>()
  for pair in apart(kept, ends) {
    calves = route_of(branches, herd.animals[pair.calf])
    mothers = route_of(branches, herd.animals[pair.mother])
    found.get_or_insert((calves, mothers), Parting { calves, mothers }).pairs.push(pair)
  }

  found.values()
}

// Animals that are in the leftover pen for one reason. `within` is the last branch to take them.
pub data Held { within: BranchId?, stop: Stop, members: List<Int> = [] }

pub fn leftovers(branches: [Branch], herd: Herd, ends: [PenId]) -> List<Held> {
  var found = Map<(BranchId?, Stop), Held>()
  for member, animal in herd.animals {
    if ends[member] != leftover_pen { continue }
    way = route_of(branches, animal)
    held = Held { within: way.path.last(), stop: way.stop }
    found.get_or_insert((held.within, held.stop), held).members.push(member)
  }

  found.values()
}

pub fn Held.reason(self) -> Text {
  match @stop {
    :missing(columns) => "missing {columns.join(" and ")}"
    :unclaimed => "no branch fits"
    :penned => "sent here"
  }
}
