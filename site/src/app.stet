import widgets/dialog
import widgets/shortcuts { Command }
import widgets/toasts
import widgets/tooltips
import ./state
import ./views/balance { BalanceBar }
import ./views/categories { Categories }
import ./views/double_press { guard_double_presses }
import ./views/glance { Glance }
import ./views/gone_through { GoneThrough }
import ./views/income { Income }
import ./views/masthead { Masthead }
import ./views/outlook { Outlook }
import ./views/unread { Unread }
import ./views/versions { Versions }

type Shortcut = undo | redo

const commands: List<Command<Shortcut>> = [
  Command { id: :undo, label: "Undo", keys: "mod+z" },
  Command { id: :redo, label: "Redo", keys: "mod+shift+z" },
]

view Page() {
  var listener = shortcuts.Listener()

  <div
    class="page"
    on.mount={guard_double_presses()}
    on.keydown={match @listener.press(event, commands) else return {
      :undo => state.undo()
      :redo => state.redo()
    }}
  >
    <Masthead/>
    <Unread/>
    <BalanceBar/>
    <GoneThrough/>
    <main>
      <div class="budget">
        <div class="plan"><Income/><Categories/><Glance/></div>
        <div class="month"><Outlook/></div>
      </div>
      <Versions/>
    </main>
    <dialog.ConfirmDialog/>
    <toasts.ToastList/>
    <tooltips.Tooltips/>
  </div>
}
