// The warnings, in sentences.
import ../day
import ../rules/links { Link }
import ../rules/route { Route }
import ../rules/warnings { Held, Parting }
import ../rules/wording { first_few }

// Each warning names up to `most_tags` animals or pairs.
pub view Checks(most_tags: Size) {
  <ul class="checks">
    for load in day.outcome.overfull() {
      <li><span class="flag">"{load.pen.name} is overfull"</span> " by {load.over_by()} head."</li>
    }
    for i, parting in day.partings key i { <PartingItem parting={parting} most_tags={most_tags}/> }
    if not day.maybe_split.is_empty() {
      <DoubtItem links={day.maybe_split} most_tags={most_tags}/>
    } else if day.partings.is_empty() {
      <li class="muted">{all_together()}</li>
    }
    if not day.links.motherless.is_empty() {
      tags = day.cattle.tags_of(day.links.motherless.map(it => Int(it)))
      <li><b>"No mother in the list"</b> " for {first_few(tags, most_tags)}."</li>
    }
    if not day.links.untraced.is_empty() {
      tags = day.cattle.tags_of(day.links.untraced.map(it => Int(it)))
      <li><b>"No mother given"</b> " for {first_few(tags, most_tags)}."</li>
    }
    if not day.repeated.is_empty() {
      <li>
        <b>"Listed more than once"</b>
        ", and counted each time: {first_few(day.cattle.tags_of(day.repeated), most_tags)}."
      </li>
    }
    for i, held in day.leftovers key i { <HeldItem held={held} most_tags={most_tags}/> }
  </ul>
}

fn all_together() -> Text {
  if day.cattle.mother_column is none {
    return "Pairs aren't checked, since the list has no Dam or Mother column."
  }

  if day.links.kept.is_empty() {
    if day.links.motherless.is_empty() and day.links.untraced.is_empty() {
      return "No pairs are meant to stay together."
    }

    return "No pair could be checked."
  }

  "{day.links.kept.size.with_noun("pair stays", "pairs stay")} together, and none is split."
}

view PartingItem(parting: Parting, most_tags: Size) {
  <li>
    <span class="flag">"{parting.links.size.with_noun("pair is", "pairs are")} split"</span>
    ", calf with {bunch_name(parting.calves)} and mother with {bunch_name(parting.mothers)}: "
    "{first_few(parting.links.map(it => link_text(it)), most_tags)}."
  </li>
}

view DoubtItem(links: [Link], most_tags: Size) {
  <li>
    <span class="flag">"{links.size.with_noun("pair", "pairs")} may be split"</span>
    ", if an animal that wears its dam's number has calved: "
    "{first_few(links.map(it => link_text(it)), most_tags)}."
  </li>
}

fn bunch_name(route: Route) -> Text {
  route.ending().map(id => day.branch_name(id)) else "the leftovers"
}

fn link_text(link: Link) -> Text {
  "{day.cattle.animals[link.calf].tag} from {day.cattle.animals[link.mother].tag}"
}

view HeldItem(held: Held, most_tags: Size) {
  bunch = held.within.map(id => day.branch_name(id)) else "the herd"

  <li>
    <b>"{held.members.size.with_commas()} left over"</b>
    " from {bunch}, {held.reason()}: {first_few(day.cattle.tags_of(held.members), most_tags)}."
    if held.is_pair_unclear() { " Check the Dam column and Settings." }
  </li>
}
