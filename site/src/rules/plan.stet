// All that the rancher has written down. Everything else on the page is worked out from this.
import json { Json }
import ./outline { Branch, PenId }
import ./pairs { Pairing }
import ./pens { Pen }

pub type Seconds = Int where 1 <= it <= 600, "Give from 1 to 600 seconds."

// `herd_list` is the text as it was pasted.
pub data Plan {
  title: Text,
  herd_list: Text,
  branches: List<Branch>,
  pens: Map<PenId, Pen>,
  pairing: Pairing,
  seconds_a_pass: Seconds = 15,
}

pub Plan is Json

pub fn saved_text(plan: Plan) -> Text {
  json.encode_deep(plan) catch _ { panic("the outline is nested too deeply to save") }
}
