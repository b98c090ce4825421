import icons { Icon }
import widgets/dialog
import widgets/shortcuts { Command }
import widgets/toasts
import widgets/tooltips
import ./state
import ./views/categories { Categories }
import ./views/controls { IconButton }
import ./views/income { Income }
import ./views/month_picker { MonthPicker }
import ./views/outlook { Outlook }
import ./views/versions { Versions }

type Shortcut = undo | redo

const commands: List<Command<Shortcut>> = [
  Command { id: :undo, label: "Undo", keys: "mod+z" },
  Command { id: :redo, label: "Redo", keys: "mod+shift+z" },
]

view Page() {
  var listener = shortcuts.Listener()

  <div
    class="page"
    on.keydown={match @listener.press(event, commands) else return {
      :undo => state.undo()
      :redo => state.redo()
    }}
  >
    <Masthead/>
    <main>
      <div class="plan"><Income/><Categories/></div>
      <div class="month"><Outlook/></div>
      <Versions/>
    </main>
    <dialog.ConfirmDialog/>
    <toasts.ToastList/>
    <tooltips.Tooltips/>
  </div>
}

view Masthead() {
  <header class="masthead">
    <h1><Icon name={icons.sliders_horizontal}/>"Paycheck Budget Sliders"</h1>
    <MonthPicker/>
    <div class="tools">
      <IconButton
        label="Undo"
        icon={icons.undo_2}
        disabled={not state.can_undo}
        on.click={state.undo()}
      />
      <IconButton
        label="Redo"
        icon={icons.redo_2}
        disabled={not state.can_redo}
        on.click={state.redo()}
      />
    </div>
  </header>
}
