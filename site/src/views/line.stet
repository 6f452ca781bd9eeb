// The lines of the outline.
import ../day
import ../rules/lines { Line }
import ../rules/outline { PenId }

// The columns' captions, and the line for the whole herd.
pub view TopLines() {
  <div class="line caption" aria-hidden="true">
    <span class="words">"Sort"</span>
    <span class="pen">"Pen"</span>
    <span class="head">"Head"</span>
    <span class="bar">"Through the gate"</span>
    <span class="passes">"Passes"</span>
  </div>
  <div class="line whole">
    <span class="words">"Whole herd"</span>
    <span class="head">{day.outcome.flow.head.with_commas()}</span>
    <span class="sr-only">" head, "</span>
    <svg class="bar" aria-hidden="true"><rect y="2" width="100%" height="6"/></svg>
    <span class="passes">{day.passes.with_commas()}</span>
    <span class="sr-only">" passes"</span>
  </div>
}

pub view LineText(line: Line, ...span) {
  <span class="line" class.fork={line.pen is none} class.left-over={line.branch is none} ...>
    <span class="step">
      if line.step is some(step) { "{step}" }
    </span>
    <span class="words">
      <span class="name">{line.name}</span>
      if line.step is not none { <span class="from">" from {line.cut_from}"</span> }
    </span>
    <Note line={line}/>
    if line.pen is some(pen) { <PenName id={pen}/> }
    <span class="head">{line.head.with_commas()}</span>
    <span class="sr-only">" head, "</span>
    <Bar line={line}/>
    <span class="passes">
      if line.passes() > 0 { {line.passes().with_commas()} } else { "–" }
    </span>
    <span class="sr-only">" passes"</span>
  </span>
}

// Warnings come first, since the end of a long note is cut off.
pub view Note(line: Line) {
  live parted = day.partings
    .filter(it => line.is_end_of(it.calves) or line.is_end_of(it.mothers))
    .sum(it => it.links.size)

  <small class="note">
    if @parted > 0 {
      <span class="flag">"splits {@parted.with_noun("pair", "pairs")}"</span> " · "
    }
    for column in line.rule.absent_columns(day.cattle) {
      <span class="flag">"the list has no {column}"</span> " · "
    }
    if line.branch is none {
      {day.leftovers.filter(it => it.within == line.parent).map(it => it.reason()).join("; ")}
    } else {
      {line.rule.describe()}
    }
  </small>
}

view PenName(id: PenId) {
  <span class="pen">"→ {day.pen_name(id)}"</span>
  if day.outcome.overfull().first_where(load => load.id == id) is some(load) {
    <small class="overfull flag">"overfull by {load.over_by()}"</small>
  }
}

// The whole width is the herd. The hairline is the bunch that goes through the gate, and the thick
// part is what's cut from it.
view Bar(line: Line) {
  <svg
    class="bar"
    viewBox="0 0 {max(day.outcome.flow.head, 1)} 10"
    preserveAspectRatio="none"
    aria-hidden="true"
  >
    if line.passes() > 0 { <path d="M{line.done} 5h{line.standing}m0 -3v6"/> }
    <rect x={line.done} y="2" width={line.head} height="6"/>
  </svg>
}
