// The keyboard's shortcuts.
import widgets/shortcuts { Command }
import ./spin
import ./state/gesture
import ./state/studio

type Shortcut = undo | redo | toggle_spin | previous_flash | next_flash | cancel

const commands: List<Command<Shortcut>> = [
  Command { id: :undo, label: "Undo", keys: "mod+z" },
  Command { id: :redo, label: "Redo", keys: "mod+shift+z" },
  Command { id: :redo, label: "Redo", keys: "mod+y" },
  Command { id: :toggle_spin, label: "Spin or hold", keys: "s" },
  Command { id: :previous_flash, label: "Previous flash", keys: "," },
  Command { id: :next_flash, label: "Next flash", keys: "." },
  Command { id: :cancel, label: "Give up a stroke or a drag", keys: "escape" },
]

var listener = shortcuts.Listener()

pub fn press(event: KeyEvent) {
  shortcut = @listener.press(event, commands) else return
  match shortcut {
    :undo => studio.undo()
    :redo => studio.redo()
    :toggle_spin => spin.toggle()
    :previous_flash => spin.step(-1)
    :next_flash => spin.step(1)
    :cancel => gesture.cancel()
  }
}
