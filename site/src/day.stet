// The plan, which is saved in the browser, and all that follows from it.
import storage
import extra/undo
import ./rules/by_tag { TagEntry, tag_entries, wearers_in }
import ./rules/edits
import ./rules/entries { Listing, entries_in, listings_of }
import ./rules/bonds as pairs { paired_up }
import ./rules/herd { Herd }
import ./rules/herd_list
import ./rules/lines { lines_of }
import ./rules/links { apart, labels_in, links_in, repeated_tags }
import ./rules/moves { Move }
import ./rules/outline { BranchId, PenId }
import ./rules/pens { Load, Outcome }
import ./rules/plan { Plan, saved_text }
import ./rules/sample { sample_plan }
import ./rules/warnings
import ./rules/wording

live store = storage.slot(
  "sorting-day",
  sample_plan(),
  to_text: saved_text,
  shows_notice: false,
  on.outside_change: forget_history(),
)

var history = undo.History<Plan>.new(max_steps: 200)

// What the last change did.
pub var news = ""

pub live plan = @store.value
pub live is_unreadable = @store.is_unreadable
pub live is_unsaved = @store.has_failed

// These stand alone so that a change to one part of the plan doesn't rework the others.
live list = @plan.herd_list
pub live branches = @plan.outline.branches
live yard = @plan.pens
live pairing = @plan.pairing

// A list is read before it's saved, but an older page may have taken one that's now refused.
live herd_as_read = herd_list.read(@list) catch _ { Herd {} }

pub live links = links_in(@herd_as_read, @pairing)
pub live cattle = paired_up(@herd_as_read, @pairing, @links)

pub live list_problem = if @cattle.animals.is_empty() {
  herd_list.problem_with(@list)
} else {
  none
}

pub live outcome = Outcome(@branches, @yard, @cattle.animals)
pub live passes = @outcome.flow.passes()
pub live all_lines = lines_of(@branches, @outcome.flow)

// The leftover pen is listed last.
pub live loads = @outcome.loads.values().sorted_by(load => load.id == outline.leftover_pen)

pub live repeated = repeated_tags(@herd_as_read)
pub live partings = warnings.partings(@branches, @cattle, @links.kept, @outcome.ends)
pub live maybe_split = apart(@links.doubtful, @outcome.ends)
pub live leftovers = warnings.leftovers(@branches, @cattle, @outcome.ends)

live labels = labels_in(@herd_as_read)

pub fn listings_in(load: Load) -> List<Listing> {
  listings_of(entries_in(load.id, @cattle, @outcome.ends), @labels)
}

live wearers = wearers_in(@herd_as_read)

pub live largest_pen = by_tag.largest_pen(@loads)

pub fn entries_by_tag(largest: PenId) -> List<TagEntry> {
  tag_entries(@wearers, largest, @outcome.ends)
}

pub fn pen_name(id: PenId) -> Text { @outcome.loads.get(id)?.pen.name else "Unnamed pen" }

pub fn branch_name(id: BranchId) -> Text { outline.find(@branches, id)?.name else "" }

pub live can_undo = @history.can_undo()
pub live can_redo = @history.can_redo()

// Every change to the plan comes through here, and is one step to undo.
pub fn change(summary: Str, make_change: fn(edit Plan)) {
  var next = copy @plan
  make_change(edit next)
  if next == @plan { return }
  @history.record(@plan)
  save(summary, next)
}

pub fn undo_change() {
  var next = copy @plan
  if @history.undo(edit next) { save("Undone", next) }
}

pub fn redo_change() {
  var next = copy @plan
  if @history.redo(edit next) { save("Redone", next) }
}

fn save(summary: Str, next: Plan) {
  before = copy @outcome
  is_same_herd = next.herd_list == @list
  @store.set(next)
  @news = if is_same_herd {
    "{summary}: {wording.difference(before, @outcome)}."
  } else {
    "{summary}."
  }
}

// Otherwise Undo would erase what another tab has done.
fn forget_history() {
  @history.clear()
  @news = ""
}

pub fn move_branch(move: Move) {
  change("Moved {branch_name(move.id)}", it => edits.move_branch(edit it, move))
}
