// The figure to beat.
import ../day
import ../rules/search { Search, Shorter, shorter }
import ../rules/wording

type Rival = searching | unbeaten | only_by_hand | found(Shorter)

pub view Score() {
  live a_head = F64(day.passes) / F64(max(day.outcome.flow.head, 1))

  <section class="score" aria-label="Handling">
    <p class="figure"><strong>{day.passes.with_commas()}</strong> " gate passes"</p>
    <p class="cost muted">
      "{@a_head.to_fixed(1)} a head, or about {wording.time_at_gate(day.passes, day.plan.seconds_a_pass)} at the gate"
    </p>
    <BestOrder/>
  </section>
}

view BestOrder() {
  var rival = Rival.searching

  // A long outline is searched in slices, so that the page keeps answering.
  task look {
    restart on day.branches, day.cattle

    @rival = :searching
    var hunt = Search(day.branches, day.cattle.animals), rested = Clock.monotonic()
    while not hunt.is_done() {
      hunt.take_turn()
      if Clock.monotonic() - rested > 30ms {
        await sleep(1ms)
        rested = Clock.monotonic()
      }
    }

    @rival = shorter(day.branches, hunt.proposal(), day.cattle.animals).map(it => Rival.found(it))
      else if hunt.gains_by_hand { :only_by_hand } else { :unbeaten }
  }

  <div class="rival" tabindex="-1">
    match @rival {
      :searching => <p class="muted">"Looking for a shorter order…"</p>
      :unbeaten => if day.passes > 0 {
        <p class="unbeaten">"No single move fills these same pens in fewer passes."</p>
      }
      :only_by_hand => <p class="unbeaten">
        "No single move fills these same pens in fewer passes, unless it changes what a branch means."
      </p>
      :found(order) => {
        <p>
          "The same pens can be filled in "
          <b>{order.passes.with_commas()}</b>
          ". Can you find how?"
        </p>
        <button
          class="small"
          on.click={day.change("Reordered", it => it.outline = copy order.outline)}
        >
          "Show me"
        </button>
      }
    }
  </div>
}
