// Head counts as they flow down the outline, and the gate passes that they cost.
import ./herd { Animal }
import ./outline { Branch, PenId, leftover_pen }
import ./route { ends_in, taker, takes }

// The counts of a branch, or of the whole herd. An ending has a `pen`. Any other has a Flow for
// each branch `below` it, and the number that are `left` when those have all been cut out.
pub type Flow {
  pub readonly head: Int,
  pub readonly pen: PenId? = none,
  pub readonly below: List<Flow> = [],
  pub readonly left: Int = 0,
}
  claim @head >= 0 and @left >= 0 and (@pen is none or @below.is_empty())
  // Each branch's count equals the sum beneath it.
  claim if @pen is none { @head == @below.sum(it => it.head) + @left }

pub fn flow_of(branches: [Branch], animals: [Animal]) -> Flow {
  claim result.head == animals.size and result.pen is none

  // Each line's count is of just the animals that go that way.
  claim is_flow_of(result, branches, animals)

  // The counts that reach a pen are those of the animals that end there.
  claim every pen: PenId {
    delivered(result, pen)
      == range_list(0, animals.size).count(it => ends_in(branches, animals[it]) == pen)
  }

  sort_bunch(branches, animals, List.filled_by(animals.size, at => at))
}

// A bunch is a list of positions in `animals`.
fn sort_bunch(branches: [Branch], animals: [Animal], bunch: [Int]) -> Flow {
  proved require every member in bunch { 0 <= member < animals.size }
  claim result.head == bunch.size and result.pen is none
  claim is_flow_of(result, branches, picked(animals, bunch))
  claim every pen: PenId {
    delivered(result, pen) == bunch.count(it => ends_in(branches, animals[it]) == pen)
  }

  var standing: List<Int> = bunch, below = List<Flow>()
  for at, branch in branches {
    // Each animal has either been cut out already, or is still standing.
    invariant bunch.size == below.sum(it => it.head) + standing.size
    invariant every member in standing {
      0 <= member < animals.size and (taker(branches, animals[member]) else at) >= at
    }

    invariant every pen: PenId {
      below.sum(it => delivered(it, pen))
          + standing.count(it => ends_in(branches, animals[it]) == pen)
        == bunch.count(it => ends_in(branches, animals[it]) == pen)
    }

    invariant below.size == at and every done, counts in below {
      is_count_of(counts, branches[done], taken_by(branches, done, picked(animals, bunch)))
    }

    invariant every later in at..branches.size {
      identical(
        taken_by(branches, later, picked(animals, standing)),
        taken_by(branches, later, picked(animals, bunch)),
      )
    }

    (cut, rest) = cut_out(branches, at, animals, standing)
    below.push(match branch.next {
      :pen(pen) => Flow { head: cut.size, pen }
      :sorts(sorts) => sort_bunch(sorts, animals, cut)
    })

    standing = rest
  }

  Flow { head: bunch.size, below, left: standing.size }
}

// One sort at the gate. Returns the animals that the branch at `at` takes, and the rest.
fn cut_out(
  branches: [Branch],
  at: Size,
  animals: [Animal],
  bunch: [Int],
) -> (List<Int>, List<Int>) {
  proved require at < branches.size and every member in bunch { 0 <= member < animals.size }
  claim result.0.size + result.1.size == bunch.size
  claim every member in result.0 { bunch.has(member) }
  claim every member in result.1 { bunch.has(member) and taker(branches, animals[member]) != at }
  claim every pen: PenId {
    bunch.count(it => ends_in(branches, animals[it]) == pen)
      == bound_for(branches[at], animals, result.0, pen)
        + result.1.count(it => ends_in(branches, animals[it]) == pen)
  }

  claim are_parted(
    branches,
    at,
    picked(animals, bunch),
    picked(animals, result.0),
    picked(animals, result.1),
  )

  var cut = List<Int>(), rest = List<Int>()
  for done, member in bunch {
    invariant every it in cut { 0 <= it < animals.size }
    invariant every it in rest { 0 <= it < animals.size }
    invariant are_parted(
      branches,
      at,
      picked(animals, bunch[..done]),
      picked(animals, cut),
      picked(animals, rest),
    )
    invariant every pen: PenId {
      bunch[..done].count(it => ends_in(branches, animals[it]) == pen)
        == bound_for(branches[at], animals, cut, pen)
          + rest.count(it => ends_in(branches, animals[it]) == pen)
    }

    if taker(branches, animals[member]) == at { cut.push(member) } else { rest.push(member) }
  }

  (cut, rest)
}

spec fn picked(animals: [Animal], bunch: [Int]) -> [Animal] {
  require every member in bunch { 0 <= member < animals.size }

  bunch.map(member => animals[member])
}

// `cut` is what the branch at `at` takes, and `rest` still has all that the others take.
spec fn are_parted(
  branches: [Branch],
  at: Int,
  bunch: [Animal],
  cut: [Animal],
  rest: [Animal],
) -> Bool {
  identical(cut, taken_by(branches, at, bunch)) and every later in at + 1..branches.size {
    identical(taken_by(branches, later, rest), taken_by(branches, later, bunch))
  }
}

pub spec fn taken_by(branches: [Branch], at: Int, bunch: [Animal]) -> [Animal] {
  bunch.filter(animal => takes(branches, at, animal))
}

// Whether the counts have the outline's shape, and each is of the animals that its branch takes.
pub spec fn is_flow_of(flow: Flow, branches: [Branch], bunch: [Animal]) -> Bool {
  flow.head == bunch.size
    and flow.pen is none
    and flow.below.size == branches.size
    and every at, branch in branches {
      is_count_of(flow.below[at], branch, taken_by(branches, at, bunch))
    }
}

pub spec fn is_count_of(flow: Flow, branch: Branch, taken: [Animal]) -> Bool {
  match branch.next {
    :pen(pen) => flow.head == taken.size and flow.pen == pen and flow.below.is_empty()
    :sorts(below) => is_flow_of(flow, below, taken)
  }
}

// How many of the animals that a branch has taken will end in `pen`.
spec fn bound_for(branch: Branch, animals: [Animal], bunch: [Int], pen: PenId) -> Int {
  require every member in bunch { 0 <= member < animals.size }

  match branch.next {
    :pen(own) => if own == pen { bunch.size } else { 0 }
    :sorts(below) => bunch.count(it => ends_in(below, animals[it]) == pen)
  }
}

// Adds up the counts of every line that ends in `pen`.
pub spec fn delivered(flow: Flow, pen: PenId) -> Int {
  claim 0 <= result <= flow.head

  if flow.pen is some(own) {
    return if own == pen { flow.head } else { 0 }
  }

  flow.below.sum(it => delivered(it, pen)) + (if pen == leftover_pen { flow.left } else { 0 })
}

// To cut some animals from a bunch, the whole bunch goes through the gate. There's nothing to sort
// if the branch takes all of them, or none.
pub fn passes_to_cut(head: Int, standing: Int) -> Int {
  if 0 < head < standing { standing } else { 0 }
}

// The figure to beat: how many times animals go through a gate altogether.
pub fn Flow.passes(self) -> Int {
  claim result == passes_in(self)

  // Sorting is never free. If the herd ends in several pens, all of it has been through the gate.
  claim result >= 0
  claim every pen: PenId {
    if 0 < delivered(self, pen) < @head { result >= @head }
  }

  var standing = @head, total = 0
  for at, cut in @below {
    invariant standing == @head - @below[..at].sum(it => it.head)
    invariant total == passes_above(self, at)
    invariant total >= 0
    invariant total >= @head
      or ((standing == 0 or standing == @head) and every pen: PenId {
        @below[..at].sum(it => delivered(it, pen)) == 0
          or (standing == 0 and @below[..at].sum(it => delivered(it, pen)) == @head)
      })

    total += passes_to_cut(cut.head, standing) + cut.passes()
    standing -= cut.head
  }

  total
}

pub spec fn passes_in(flow: Flow) -> Int { passes_above(flow, flow.below.size) }

// The passes of a bunch's first `count` branches, and of all the sorts under those.
pub spec fn passes_above(flow: Flow, count: Int) -> Int {
  if not 0 < count <= flow.below.size { return 0 }
  at = count - 1
  standing = flow.head - flow.below[..at].sum(it => it.head)
  passes_above(flow, at)
    + (if 0 < flow.below[at].head < standing { standing } else { 0 })
    + passes_above(flow.below[at], flow.below[at].below.size)
}
