// The way that one animal goes through the outline.
import ./herd { Animal }
import ./outline { Branch, BranchId, PenId, leftover_pen }
import ./rule { Gap }

// Returns the position of the branch that takes the animal. If a branch can't tell, the animal is
// held back, since a later branch might then take it by mistake.
pub fn taker(branches: [Branch], animal: Animal) -> Size? {
  claim if result is some(at) { at < branches.size }
  claim every at, branch in branches {
    (result == at)
      == (branch.rule.judge(animal) == :yes
        and every earlier in 0..at { branches[earlier].rule.judge(animal) == :no })
  }

  at = try branches.find_where(branch => branch.rule.judge(animal) != :no)
  if branches[at].rule.judge(animal) == :yes { at } else { none }
}

pub fn pen_for(branches: [Branch], animal: Animal) -> PenId {
  claim result == ends_in(branches, animal)

  // No animal is put in a pen, such as the one for the truck, unless it surely belongs there.
  claim result == leftover_pen or belongs_in(branches, animal, result)

  at = taker(branches, animal) else return leftover_pen
  match branches[at].next {
    :pen(pen) => pen
    :sorts(below) => pen_for(below, animal)
  }
}

// Whether the branch at `at` is the one that ought to take the animal.
pub spec fn takes(branches: [Branch], at: Int, animal: Animal) -> Bool {
  branches.find_where(branch => branch.rule.judge(animal) != :no) == at
    and branches[at].rule.judge(animal) == :yes
}

// Where an animal ought to end. The claims about pens and about head counts both go by this.
pub spec fn ends_in(branches: [Branch], animal: Animal) -> PenId {
  at = branches.find_where(branch => branch.rule.judge(animal) != :no) else return leftover_pen
  if branches[at].rule.judge(animal) == :cannot_tell { return leftover_pen }
  match branches[at].next {
    :pen(pen) => pen
    :sorts(below) => ends_in(below, animal)
  }
}

// Whether there's a way down to the pen on which the animal plainly fits every rule.
spec fn belongs_in(branches: [Branch], animal: Animal, pen: PenId) -> Bool {
  any branch in branches {
    branch.rule.judge(animal) == :yes and match branch.next {
      :pen(own) => own == pen
      :sorts(below) => belongs_in(below, animal, pen)
    }
  }
}

// Whether the animal plainly fits the branch's rule, and that of each branch that it's under.
pub spec fn fits_way_to(branches: [Branch], id: BranchId, animal: Animal) -> Bool {
  any branch in branches {
    branch.rule.judge(animal) == :yes
      and (branch.id == id or (branch.next is :sorts(below) and fits_way_to(below, id, animal)))
  }
}

// Why an animal goes no further.
pub type Stop = penned | missing(gaps: List<Gap>) | unclaimed

// `path` has the branches that take the animal, from the top down.
pub data Route { path: List<BranchId>, stop: Stop }

pub fn route_of(branches: [Branch], animal: Animal) -> Route {
  claim is_route_of(result, branches, animal)
  claim every id in result.path { fits_way_to(branches, id, animal) }

  at = taker(branches, animal) else return Route { path: [], stop: why_held(branches, animal) }
  var route = match branches[at].next {
    :pen(_) => Route { path: [], stop: :penned }
    :sorts(below) => route_of(below, animal)
  }

  route.path.insert(0, branches[at].id)
  route
}

// Returns the branch whose pen the animal ends in, or none if it's held back before one.
pub fn Route.ending(self) -> BranchId? {
  if @stop == :penned { @path.last() } else { none }
}

fn why_held(branches: [Branch], animal: Animal) -> Stop {
  proved require taker(branches, animal) is none
  claim is_held_for(result, branches, animal)

  unsure =
    branches.first_where(branch => branch.rule.judge(animal) == :cannot_tell) else return :unclaimed
  :missing(unsure.rule.missing_from(animal))
}

// Whether it's the way that the animal goes, and comes out at the pen that the animal ends in.
pub spec fn is_route_of(route: Route, branches: [Branch], animal: Animal) -> Bool {
  pen = ends_in(branches, animal)
  goes_by(route.path, route.stop, branches, animal) and match route.ending() {
    some(id) => route.path.last() == id and has_ending(branches, id, pen)
    none => pen == leftover_pen and route.stop != :penned
  }
}

spec fn goes_by(path: [BranchId], stop: Stop, branches: [Branch], animal: Animal) -> Bool {
  if path.is_empty() { return is_held_for(stop, branches, animal) }
  any at, branch in branches {
    branch.id == path[0] and takes(branches, at, animal) and match branch.next {
      :pen(_) => path.size == 1 and stop == :penned
      :sorts(below) => goes_by(path[1..], stop, below, animal)
    }
  }
}

spec fn has_ending(branches: [Branch], id: BranchId, pen: PenId) -> Bool {
  any branch in branches {
    match branch.next {
      :pen(own) => branch.id == id and own == pen
      :sorts(below) => has_ending(below, id, pen)
    }
  }
}

// Either every branch turns the animal down, or the first that doesn't lacks just these things.
spec fn is_held_for(stop: Stop, branches: [Branch], animal: Animal) -> Bool {
  at = branches.find_where(it => it.rule.judge(animal) != :no) else return stop == :unclaimed
  stop is :missing(gaps) and not gaps.is_empty() and every gap: Gap {
    gaps.has(gap) == any it in branches[at].rule.conditions { it.lacks(gap, animal) }
  }
}
