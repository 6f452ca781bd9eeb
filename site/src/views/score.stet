// The figure to beat.
import ../day
import ../rules/wording

pub view Score() {
  live a_head = F64(day.passes) / F64(max(day.outcome.flow.head, 1))

  <section class="score" aria-label="Handling">
    <p class="figure"><strong>{day.passes.with_commas()}</strong> " gate passes"</p>
    <p class="cost muted">
      "{@a_head.to_fixed(1)} a head, or about {wording.time_at_gate(day.passes, day.plan.seconds_a_pass)} at the gate"
    </p>
  </section>
}
