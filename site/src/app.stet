import icons { Icon }
import widgets/dialog
import widgets/shortcuts
import widgets/tabs
import widgets/tooltips
import ./day
import ./views/checks { Checks }
import ./views/crew_sheet { CrewSheet }
import ./views/herd_table { HerdTable }
import ./views/paste_dialog { PasteDialog }
import ./views/score { Score }
import ./views/settings { SettingsDialog }
import ./views/tree { OutlineTree }
import ./views/yard { Pens }

type Shortcut = undo | redo

const commands: List<shortcuts.Command<Shortcut>> = [
  shortcuts.Command { id: Shortcut.undo, label: "Undo", keys: "mod+z" },
  shortcuts.Command { id: Shortcut.redo, label: "Redo", keys: "mod+shift+z" },
]

table Sheet | label: Str {
  outline   | "Outline"
  herd      | "Herd"
  crew      | "Crew sheet"
}

var sheet = Sheet.outline
var is_pasting = false
var shows_settings = false

view Page() {
  var listener = shortcuts.Listener()

  fn hear(key: KeyEvent) {
    match @listener.press(key, commands) else return {
      :undo => day.undo_change()
      :redo => day.redo_change()
    }
  }

  <div class="page" on.keydown={hear(event)}>
    <header>
      <hgroup>
        <p class="caption">"Sorting Day Outline"</p>
        <h1>{day.plan.title}</h1>
      </hgroup>
      <tabs.Tabs
        id="sheets"
        aria-label="Sheets"
        items={Sheet.all}
        selected={@sheet}
        on.select={@sheet = value}
      >
        view label(it) { {it.label} }
      </tabs.Tabs>
      <Tools/>
    </header>
    <main>
      <StorageTrouble/>
      <tabs.Panel id="sheets">
        match @sheet {
          :outline => <Desk/>
          :herd => <HerdTable/>
          :crew => <CrewSheet/>
        }
      </tabs.Panel>
    </main>
    // Paper always gets the crew sheet, whichever tab is open.
    <div class="paper"><CrewSheet/></div>
    if @is_pasting {
      <PasteDialog on.save={@sheet = :outline} on.close={@is_pasting = false}/>
    }
    if @shows_settings { <SettingsDialog on.close={@shows_settings = false}/> }
    <dialog.ConfirmDialog/>
    <tooltips.Tooltips/>
  </div>
}

view StorageTrouble() {
  if day.is_unsaved {
    <p class="flag" role="alert">
      "This browser isn't saving the plan. Print it before you leave."
    </p>
  } else if day.is_unreadable {
    <p class="flag" role="alert">"Your saved plan couldn't be read, so this is the sample."</p>
  }
  if day.list_problem is some(problem) {
    <p class="flag" role="alert">
      "Your saved herd list needs mending, under Paste your herd. {problem}"
    </p>
  }
}

view Desk() {
  <div class="desk">
    <Score/>
    <OutlineTree/>
    <aside>
      <section aria-label="Warnings">
        <h2 class="caption">"Before morning"</h2>
        <Checks most_tags={6}/>
        <button class="ghost small pairs" on.click={@shows_settings = true}>
          <Icon name={icons.link}/>"Choose which pairs stay together"
        </button>
      </section>
      <Pens/>
    </aside>
  </div>
}

view Tools() {
  <div class="tools">
    <button
      class="ghost icon"
      aria-label="Undo"
      data-tip="Undo"
      disabled={not day.can_undo}
      on.click={day.undo_change()}
    >
      <Icon name={icons.undo_2}/>
    </button>
    <button
      class="ghost icon"
      aria-label="Redo"
      data-tip="Redo"
      disabled={not day.can_redo}
      on.click={day.redo_change()}
    >
      <Icon name={icons.redo_2}/>
    </button>
    <button class="ghost" on.click={@shows_settings = true}>"Settings"</button>
    <button on.click={@is_pasting = true}>"Paste your herd"</button>
    <button class="primary" on.click={Window.print()}>"Print"</button>
  </div>
}
