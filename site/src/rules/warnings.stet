// What the rancher should look at, gathered by the line of the outline where it happens.
import ./herd { Herd }
import ./links { Link, apart }
import ./outline { Branch, BranchId, PenId, leftover_pen }
import ./route { Route, Stop, is_route_of, route_of }
import ./rule { Gap, detail_name }

// Calves that end up apart from their mothers, where all the calves go one way and all the mothers
// another. A warning counts each link as a pair.
pub data Parting { calves: Route, mothers: Route, links: List<Link> = [] }

// `ends` has each animal's pen under these branches.
pub fn partings(branches: [Branch], herd: Herd, kept: [Link], ends: [PenId]) -> List<Parting> {
  // Each link that's apart is in one warning, and no other link is in any.
  claim every link: Link {
    result.sum(it => it.links.count_of(link))
      == if ends.get(link.calf) == ends.get(link.mother) { 0 } else { kept.count_of(link) }
  }

  claim every parting in result { is_true_parting(parting, branches, herd) }

  var found = Map<(Route, Route), Parting>()
  split = apart(kept, ends)
  for done, link in split {
    invariant every other: Link {
      found.values().sum(it => it.links.count_of(other)) == split[..done].count_of(other)
    }

    invariant every routes, parting in found {
      routes == (parting.calves, parting.mothers) and is_true_parting(parting, branches, herd)
    }

    calves = route_of(branches, herd.animals[link.calf])
    mothers = route_of(branches, herd.animals[link.mother])
    found.get_or_insert((calves, mothers), Parting { calves, mothers }).links.push(link)
  }

  found.values()
}

// Animals that are in the leftover pen for one reason. `within` is the last branch to take them.
pub data Held { within: BranchId?, stop: Stop, members: List<Int> = [] }

pub fn leftovers(branches: [Branch], herd: Herd, ends: [PenId]) -> List<Held> {
  // Each animal in the leftover pen is given one reason, and no other animal is given any.
  claim every member: Int {
    result.sum(it => it.members.count_of(member))
      == Int(member < herd.animals.size and ends.get(member) == leftover_pen)
  }

  claim every held in result { is_true_reason(held, branches, herd) }

  var found = Map<(BranchId?, Stop), Held>()
  for member, animal in herd.animals {
    invariant every other: Int {
      found.values().sum(it => it.members.count_of(other))
        == Int(other < member and ends.get(other) == leftover_pen)
    }

    invariant every reason, group in found {
      reason == (group.within, group.stop) and is_true_reason(group, branches, herd)
    }

    if ends[member] != leftover_pen { continue }
    way = route_of(branches, animal)
    held = Held { within: way.path.last(), stop: way.stop }
    found.get_or_insert((held.within, held.stop), held).members.push(member)
  }

  found.values()
}

pub fn Held.reason(self) -> Text {
  match @stop {
    :missing(gaps) => lack_of(gaps)
    :unclaimed => "no branch fits"
    :penned => "sent here"
  }
}

fn lack_of(gaps: [Gap]) -> Text {
  var details = List<Text>()
  for gap in gaps {
    if gap is :detail(whose, column) { details.push(detail_name(whose, column)) }
  }

  var parts = List<Text>()
  if gaps.has(:unclear_pair) { parts.push("pair unclear") }
  if not details.is_empty() { parts.push("missing {details.join(" and ")}") }
  parts.join(" and ")
}

pub fn Held.is_pair_unclear(self) -> Bool { @stop is :missing(gaps) and gaps.has(:unclear_pair) }

// Whether all of its calves, and all of its mothers, go the ways that it says.
spec fn is_true_parting(parting: Parting, branches: [Branch], herd: Herd) -> Bool {
  not parting.links.is_empty() and every link in parting.links {
    goes(herd, link.calf, parting.calves, branches)
      and goes(herd, link.mother, parting.mothers, branches)
  }
}

// Whether all of its animals stop where it says, and for its reason.
spec fn is_true_reason(held: Held, branches: [Branch], herd: Herd) -> Bool {
  not held.members.is_empty() and every member in held.members {
    any way: Route {
      goes(herd, member, way, branches) and way.path.last() == held.within and way.stop == held.stop
    }
  }
}

spec fn goes(herd: Herd, member: Int, way: Route, branches: [Branch]) -> Bool {
  herd.animals.get(member) is some(animal) and is_route_of(way, branches, animal)
}
