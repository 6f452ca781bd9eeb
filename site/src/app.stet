import icons { Icon }
import widgets/shortcuts
import ./day
import ./views/checks { Checks }
import ./views/score { Score }
import ./views/tree { OutlineTree }
import ./views/yard { Pens }

type Shortcut = undo | redo

const commands: List<shortcuts.Command<Shortcut>> = [
  shortcuts.Command { id: Shortcut.undo, label: "Undo", keys: "mod+z" },
  shortcuts.Command { id: Shortcut.redo, label: "Redo", keys: "mod+shift+z" },
]

view Page() {
  var listener = shortcuts.Listener()

  fn hear(key: KeyEvent) {
    match @listener.press(key, commands) else return {
      :undo => day.undo_change()
      :redo => day.redo_change()
    }
  }

  <div class="page" on.keydown={hear(event)}>
    <header>
      <hgroup>
        <p class="caption">"Sorting Day Outline"</p>
        <h1>{day.plan.title}</h1>
      </hgroup>
      <Tools/>
    </header>
    <main>
      <div class="desk">
        <Score/>
        <OutlineTree/>
        <aside>
          <section aria-label="Warnings">
            <h2 class="caption">"Before morning"</h2>
            <Checks most_tags={6}/>
          </section>
          <Pens/>
        </aside>
      </div>
    </main>
  </div>
}

view Tools() {
  <div class="tools">
    <button
      class="ghost icon"
      aria-label="Undo"
      title="Undo"
      disabled={not day.can_undo}
      on.click={day.undo_change()}
    >
      <Icon name={icons.undo_2}/>
    </button>
    <button
      class="ghost icon"
      aria-label="Redo"
      title="Redo"
      disabled={not day.can_redo}
      on.click={day.redo_change()}
    >
      <Icon name={icons.redo_2}/>
    </button>
  </div>
}
