// What a dialog is about. Animals, branches and pens are found by numbers, which another tab may
// take away or hand on to something else.
import ./outline { Branch, BranchId, PenId }
import ./plan { Plan }

pub type Topic = whole_plan | animal | branch(BranchId) | pen(PenId)

// Returns why a dialog that was opened on one plan can't be saved to another, if it can't.
pub fn Topic.loss_between(self, opened: Plan, now: Plan) -> Text? {
  is_same_list = now.herd_list == opened.herd_list
  match self {
    :whole_plan => none
    :animal if is_same_list => none
    :animal => "The herd list has changed in another tab. Cancel, and open the animal again."
    :branch(id) if is_kept(branch_in(opened, id), branch_in(now, id), is_same_list) => none
    :branch(_) => "The branch has been removed or replaced in another tab. Cancel, and start again."
    :pen(id) if is_kept(opened.pens.get(id), now.pens.get(id), is_same_list) => none
    :pen(_) => "The pen has been removed or replaced in another tab. Cancel, and start again."
  }
}

fn branch_in(day: Plan, id: BranchId) -> Branch? { outline.find(day.outline.branches, id) }

// One that has changed along with the list may be another plan's, such as the sample's.
fn is_kept<T: Equal>(was: T?, now: T?, is_same_list: Bool) -> Bool {
  now == was or (now is not none and is_same_list)
}
