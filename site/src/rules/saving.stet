// When a dialog's Save goes ahead, warns or refuses. While a dialog is open, only another tab can
// change the plan.
import ./edits { Onward, Target }
import ./outline { Branch, BranchId, PenId }
import ./pens { Outcome }
import ./plan { Plan }

pub type PenTarget = existing(PenId) | added

// What a dialog saves to. Animals, branches and pens are found by numbers, which another tab may
// take away or hand on to something else.
pub type Topic = whole_plan | animal | branch(Target, Onward) | pen(PenTarget)

pub type Answer = go_ahead | warn | refuse(why: Text)

// One dialog, from when it opens until it closes.
pub type Sitting {
  // Its fields began as copies from this.
  opened: Plan,
  // This is the plan as it was when she was last warned, if she has been.
  warned_of: Plan? = none,
  kept_loss: Text? = none,
  pub readonly has_tried: Bool = false,
}

pub fn Sitting.new(opened: Plan) -> Sitting { Sitting { opened } }

// Says what pressing Save does now. `problem` is what's wrong with the dialog's own fields, and
// `outcome` is that of the plan as it is `now`.
pub fn Sitting.answer(self, topic: Topic, problem: Str?, now: Plan, outcome: Outcome) -> Answer {
  if @loss(topic, now) is some(why) { return :refuse(why) }
  if problem is some(why) { return :refuse(why) }
  if obstacle(topic, now, outcome) is some(why) { return :refuse(why) }
  if now == (@warned_of else @opened) { :go_ahead } else { :warn }
}

// Records a press of Save, so that the one after a warning goes ahead.
pub fn Sitting.press(edit self, answer: Answer, now: Plan) {
  @has_tried = true
  if answer == :warn { @warned_of = now }
}

pub fn Sitting.was_warned(self) -> Bool { @warned_of is not none }

// Returns why the dialog can never be saved, if another tab has taken its topic away.
pub fn Sitting.loss(self, topic: Topic, now: Plan) -> Text? {
  if @kept_loss is none { loss_between(topic, @opened, now) } else { @kept_loss }
}

// A loss is final, since the next branch or pen that's added may be given the same number.
pub fn Sitting.keep_loss(edit self, topic: Topic, now: Plan) { @kept_loss = @loss(topic, now) }

fn loss_between(topic: Topic, opened: Plan, now: Plan) -> Text? {
  is_same_list = now.herd_list == opened.herd_list
  match topic {
    :whole_plan | :pen(:added) => none
    :animal if is_same_list => none
    :animal => "The herd list has changed in another tab. Cancel, and open the animal again."
    :branch(target, _) => {
      id = try branch_needed_by(target)
      if is_kept(branch_in(opened, id), branch_in(now, id), is_same_list) { return none }
      "The branch has been removed or replaced in another tab. Cancel, and start again."
    }
    :pen(:existing(id)) if is_kept(opened.pens.get(id), now.pens.get(id), is_same_list) => none
    :pen(_) => "The pen has been removed or replaced in another tab. Cancel, and start again."
  }
}

// One that has changed along with the list may be another plan's, such as the sample's.
fn is_kept<T: Equal>(was: T?, now: T?, is_same_list: Bool) -> Bool {
  now == was or (now is not none and is_same_list)
}

// Unlike a loss, this stops Save only for as long as it lasts.
fn obstacle(topic: Topic, now: Plan, outcome: Outcome) -> Text? {
  :branch(target, onward) = topic else return none
  if not has_place(target, now) { return no_place }
  if onward is :to_pen(pen) and not outcome.loads.has(pen) {
    return "That pen has been removed in another tab. Choose another."
  }

  none
}

pub const no_place = "Its place in the outline has been removed in another tab."

// Whether a branch that's written there would be in the outline.
pub fn has_place(target: Target, day: Plan) -> Bool {
  id = branch_needed_by(target) else return true
  branch = branch_in(day, id) else return false
  target is :existing(_) or branch.next is :sorts(_)
}

// That's the branch itself, or the one that a new branch is to be inside.
fn branch_needed_by(target: Target) -> BranchId? {
  match target {
    :existing(id) => id
    :added(place) => place.parent
  }
}

fn branch_in(day: Plan, id: BranchId) -> Branch? { outline.find(day.outline.branches, id) }
