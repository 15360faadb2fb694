// The keyboard's shortcuts.
import widgets/shortcuts { Command }
import ./document
import ./grip
import ./keyframes
import ./mode
import ./obstacles
import ./playback

pub table Shortcut | label: Str                       | keys: Str {
  play             | "Play or pause"                  | "space"
  previous         | "Previous obstacle"              | "["
  next             | "Next obstacle"                  | "]"
  keyframe         | "Add a keyframe at the playhead" | "k"
  delete           | "Delete what's selected"         | "delete"
  cancel           | "Cancel a drag, and deselect"    | "escape"
  undo             | "Undo"                           | "mod+z"
  redo             | "Redo"                           | "mod+shift+z"
}

pub const all = Shortcut.all.map(id => Command { id, label: id.label, keys: id.keys })

var listener = shortcuts.Listener()

pub fn press(key: KeyEvent) {
  // Space has to go on scrolling the walking sheet, and pressing a button that has the focus.
  if mode.current == :walk { return }
  if key.key == " " and not Window.find("button:focus", "id").is_empty() { return }
  if @listener.press(key, all) is some(shortcut) { carry_out(shortcut) }
}

fn carry_out(shortcut: Shortcut) {
  // A drag that went on would act on a plan or a selection that had changed under it.
  grip.cancel()
  match shortcut {
    :play => playback.toggle()
    :previous => playback.go_to_previous_obstacle()
    :next => playback.go_to_next_obstacle()
    :keyframe => if mode.current == :handling { keyframes.add_at_playhead() }
    :delete => if mode.current == :course { obstacles.remove() } else { keyframes.remove() }
    :cancel => {
      keyframes.deselect()
      obstacles.deselect()
    }
    :undo => document.undo()
    :redo => document.redo()
  }
}
