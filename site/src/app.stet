import widgets/shortcuts { Command }
import widgets/toasts { ToastList }
import widgets/tooltips { Tooltips }
import ./inspector { Inspector }
import ./printout { Printout }
import ./sharing { BrowserCopier, Copier }
import ./stage { Stage }
import ./studio
import ./toolbar { Toolbar }

with Copier = BrowserCopier {}

type Shortcut = undo | redo

const commands = [
  Command { id: Shortcut.undo, label: "Undo", keys: "mod+z" },
  Command { id: Shortcut.redo, label: "Redo", keys: "mod+shift+z" },
]

var listener = shortcuts.Listener()

fn run(shortcut: Shortcut) {
  match shortcut {
    :undo => studio.step_back()
    :redo => studio.step_forward()
  }
}

view Page() {
  <div
    class="studio paper-{studio.design.paper.name}"
    on.keydown={if @listener.press(event, commands) is some(shortcut) { run(shortcut) }}
  >
    <Toolbar/>
    <Stage/>
    <Inspector/>
    <Printout/>
    <ToastList/>
    <Tooltips/>
  </div>
}
