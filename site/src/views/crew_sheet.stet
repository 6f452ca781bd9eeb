// The sheet that's printed for the crew: the sorts in order, the tags for each pen, and last the
// pen for each tag.
import ../day
import ../rules/lines { Line }
import ../rules/outline { PenId, leftover_pen }
import ../rules/pens { Load }
import ../rules/wording { first_few, time_at_gate }
import ./checks { Checks }
import ./line { Note }
import ./yard { Fullness }

// Every tag is listed under its pen, so a warning needn't run on past this many.
const most_tags = 30

// In the list by tag, a narrow column has room for a pen's name of about this many letters.
const short_name = 14

pub view CrewSheet() {
  <article class="crew">
    <p class="totals">
      "{day.outcome.flow.head.with_commas()} head · "
      "{day.all_lines.count(it => it.step is not none).with_noun("sort", "sorts")} · "
      "{day.passes.with_commas()} gate passes · about {time_at_gate(day.passes, day.plan.seconds_a_pass)}"
    </p>
    <h2 class="caption">"Watch for"</h2>
    <Checks most_tags={most_tags}/>
    <h2 class="caption">"At the gate, from the top down"</h2>
    <ol>
      for it in day.all_lines key it.id() { <Order line={it}/> }
    </ol>
    <section class="tally">
      <h2 class="caption">"Who ends in each pen"</h2>
      for load in day.loads {
        if load.id == leftover_pen or not load.members.is_empty() { <PenTags load={load}/> }
      }
    </section>
    if day.largest_pen is some(pen) { <ByTag largest={pen}/> }
  </article>
}

view Order(line: Line) {
  <li>
    <span class="tick">
      if line.step is some(step) { "{step}" }
    </span>
    <div class="order" style.padding-left="{line.depth * 4}%">
      <span class="sentence">
        if line.step is not none {
          "Run {line.standing}, and sort {line.head} " <b>{line.name}</b> " from {line.cut_from}"
        } else if line.head == 0 {
          <b>{line.name}</b> ": none today"
        } else {
          <b>{line.name}</b> ": the {line.head} still standing"
        }
      </span>
      <span><Note line={line}/> <HoldBack line={line}/></span>
    </div>
    if line.pen is some(pen) { <span class="into">"→ {day.pen_name(pen)}"</span> }
  </li>
}

view HoldBack(line: Line) {
  if line.branch is not none { return }

  held = day.leftovers.filter(it => it.within == line.parent).flat_map(it => copy it.members)

  <small class="held">". Hold back {first_few(day.cattle.tags_of(held), most_tags)}."</small>
}

view PenTags(load: Load) {
  <div class="pen-tags">
    <h3>{load.pen.name} <Fullness load={load}/></h3>
    <ul>
      for i, entry in day.listings_in(load) key i {
        <li class.pair={not entry.calves.is_empty()}>{entry.text()}</li>
      }
    </ul>
  </div>
}

view ByTag(largest: PenId) {
  live entries = day.entries_by_tag(largest)
  live has_long_name = @entries.any(it => day.pen_name(it.pen).char_count() > short_name)

  <section class="by-tag">
    <h2 class="caption">"By tag"</h2>
    <p><b>"Any other tag"</b> " → {day.pen_name(largest)}"</p>
    if not @entries.is_empty() {
      <ul class.long-names={@has_long_name}>
        for entry in @entries {
          <li><b>{entry.label}</b> " " <span>"→ {day.pen_name(entry.pen)}"</span></li>
        }
      </ul>
    }
  </section>
}
