// The pens, and how full each one gets.
import icons { Icon }
import ../day
import ../rules/outline { PenId, leftover_pen }
import ../rules/pens { Load, Pen, Room }
import ../rules/saving { PenTarget }
import ./form { FormDialog }

pub view Pens() {
  var editing: PenTarget? = none

  <section class="pens" aria-label="Pens">
    <h2 class="caption">"Pens"</h2>
    for load in day.loads {
      <PenRow load={load} on.click={@editing = :existing(load.id)}/>
    }
    <button class="ghost small add" on.click={@editing = :added}>
      <Icon name={icons.plus}/>"Add a pen"
    </button>
  </section>
  if @editing is some(target) {
    <PenDialog key={target} target={target} on.close={@editing = none}/>
  }
}

view PenRow(load: Load, on.click) {
  <button class="plain pen-row" on.click={on.click()}>
    <span class="pen-name">{load.pen.name}</span>
    <Fullness load={load}/>
    if load.pen.room is some(room) {
      <span
        class="level"
        class.over={load.is_overfull()}
        style.width="{min(100, load.members.size * 100 / max(room, 1))}%"
      ></span>
    }
  </button>
}

pub view Fullness(load: Load) {
  <span class="fullness">
    if load.is_overfull() { <small class="flag">"{load.over_by()} too many · "</small> }
    <b>{load.members.size.with_commas()}</b>
    <span class="muted">
      if load.pen.room is some(room) { " of {room.with_commas()}" } else { " head" }
    </span>
  </span>
}

view PenDialog(target: PenTarget, on.close) {
  live load = if target is :existing(id) { day.outcome.loads.get(id) } else { none }

  var name: Text = @load?.pen.name else ""
  var room_text = @load?.pen.room.map(it => "{it}") else ""

  live room = read_room(@room_text)
  live problem: Text? = if @name.is_blank() {
    "Give the pen a name."
  } else if day.plan.pen_named(@name) is some(other) and other != @load?.id {
    "There's already a pen with that name."
  } else if @room is none and not @room_text.is_blank() {
    "Give the room as a whole number of head, or leave it blank."
  } else {
    none
  }

  fn save() {
    pen = Pen { name: @name.trim(), room: @room }
    if @load?.id is some(id) {
      day.change("Changed {pen.name}", it => it.change_pen(id, pen.name, pen.room))
    } else {
      day.change("Added {pen.name}", it => _ = it.add_pen(copy pen))
    }
  }

  fn remove(id: PenId) {
    day.change("Removed {day.pen_name(id)}", it => it.remove_pen(id))
    on.close()
  }

  <FormDialog
    title={@load?.pen.name else "A new pen"}
    topic={:pen(target)}
    problem={@problem}
    on.save={save()}
    on.close={on.close()}
  >
    <label>"Name" <input value={edit @name} disabled={@load?.id == leftover_pen}/></label>
    <label>
      "Head it holds" <input inputmode="numeric" placeholder="No limit" value={edit @room_text}/>
    </label>
    if @load is some(held) and not held.members.is_empty() {
      <Members load={held}/>
    }
    view extra() {
      if @load?.id is some(id) and not day.plan.needs_pen(id) {
        <button type="button" on.click={remove(id)}>"Remove this pen"</button>
      }
    }
  </FormDialog>
}

view Members(load: Load) {
  live entries = day.listings_in(load)

  <p class="muted members">
    "In it:"
    for i, entry in @entries key i {
      " "
      <span>
        {entry.text()} if i + 1 < @entries.size { "," }
      </span>
    }
  </p>
}

fn read_room(text: Str) -> Room? { Room.of(try text.trim().to_int()) }
