// All that the rancher has written down. Everything else on the page is worked out from this.
import json { Json }
import ./herd { key_of }
import ./links { Pairing }
import ./outline { Outline, PenId, leftover_pen, pens_used }
import ./pens { Pen, Room }
import ./rule { Rule }

pub type Seconds = Int where 1 <= it <= 600, "Give from 1 to 600 seconds."

// `herd_list` is the text as it was pasted.
pub data Plan {
  title: Text,
  herd_list: Text,
  outline: Outline,
  pens: Map<PenId, Pen>,
  pairing: Pairing,
  seconds_a_pass: Seconds = 15,
}

pub Plan is Json { outline as "branches" }

pub fn saved_text(plan: Plan) -> Text {
  json.encode_deep(plan) catch _ { panic("the outline is nested too deeply to save") }
}

// An ending may name a pen that a saved plan has lost, and a new pen mustn't inherit its animals.
pub fn Plan.add_pen(edit self, take pen: Pen) -> PenId {
  id = ((@pens.keys() + pens_used(@outline.branches)).max() else leftover_pen) + 1
  @pens[id] = pen
  id
}

pub fn Plan.change_pen(edit self, id: PenId, name: Str, room: Room?) {
  // A pen that she renames or sizes is hers.
  claim @pens.get(id) is some(now)
    and now.name == name
    and now.room == room
    and (now.made_for is none or now == old @pens.get(id))

  if @pens.get(id) is some(was) and was.name == name and was.room == room { return }
  @pens[id] = Pen { name, room }
}

pub fn Plan.needs_pen(self, id: PenId) -> Bool {
  id == leftover_pen or pens_used(@outline.branches).has(id)
}

pub fn Plan.remove_pen(edit self, id: PenId) {
  if not @needs_pen(id) { @pens.retain((other, _) => other != id) }
}

pub fn Plan.pen_named(self, name: Str) -> PenId? {
  for id, pen in @pens {
    if key_of(pen.name) == key_of(name) { return id }
  }

  none
}

// Until she says otherwise, every calf is meant to stay with its mother.
pub fn Plan.blank(herd_list: Str) -> Plan {
  var yard = Map<PenId, Pen>()
  yard[leftover_pen] = Pen { name: "Leftover pen" }
  Plan { title: "Fall sort", herd_list, outline: Outline([]), pens: yard, pairing: :kept(Rule {}) }
}
