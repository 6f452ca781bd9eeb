// The plan, which is saved in the browser, and all that follows from it.
import storage
import ./rules/herd { Herd }
import ./rules/herd_list
import ./rules/lines { lines_of }
import ./rules/outline { PenId }
import ./rules/pens { Outcome }
import ./rules/plan { saved_text }
import ./rules/sample { sample_plan }

live store = storage.slot("sorting-day", sample_plan(), to_text: saved_text)

pub live plan = @store.value

// These stand alone so that a change to one part of the plan doesn't rework the others.
live list = @plan.herd_list
pub live branches = @plan.branches
live yard = @plan.pens

// A list is read before it's saved, so this fails only if the saved text has been tampered with.
pub live cattle = herd_list.read(@list) catch _ { Herd {} }
pub live outcome = Outcome(@branches, @yard, @cattle.animals)
pub live passes = @outcome.flow.passes()
pub live all_lines = lines_of(@branches, @outcome.flow)

pub fn pen_name(id: PenId) -> Text { @outcome.loads.get(id)?.pen.name else "Unnamed pen" }
