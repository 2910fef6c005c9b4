// The keyboard shortcuts, and the help that lists them.
import widgets/dialog { Dialog }
import widgets/shortcuts { Command, Listener }
import ../desk
import ../playback
import ./marks { mark_ball }

type Shortcut = play | previous_clip | next_clip | pin | leave_out | undo | redo | help

const commands: List<Command<Shortcut>> = [
  Command { id: :play, label: "Play or pause", keys: "k" },
  Command { id: :previous_clip, label: "Previous clip", keys: "j" },
  Command { id: :next_clip, label: "Next clip", keys: "l" },
  Command { id: :pin, label: "Pin the ball on the monitor", keys: "p" },
  Command { id: :leave_out, label: "Leave out the ball on the monitor", keys: "x" },
  Command { id: :undo, label: "Undo", keys: "mod+z" },
  Command { id: :redo, label: "Redo", keys: "mod+shift+z" },
  Command { id: :help, label: "Show this help", keys: "?" },
]

var listener = Listener()
var is_help_open = false

pub fn open_help() { @is_help_open = true }

pub fn press(key: KeyEvent) {
  shortcut = @listener.press(key, commands) else return
  match shortcut {
    :play => playback.toggle()
    :previous_clip => playback.previous_clip()
    :next_clip => playback.next_clip()
    :pin => if not playback.is_poster { mark_ball(playback.ball, :pinned) }
    :leave_out => if not playback.is_poster { mark_ball(playback.ball, :left_out) }
    :undo => desk.undo()
    :redo => desk.redo()
    :help => open_help()
  }
}

pub view Help() {
  if not @is_help_open { return }

  <Dialog aria-label="How it works" on.close={@is_help_open = false}>
    <h2>"How it works"</h2>
    <ol>
      <li>
        "Each rule is tried on every ball. A milestone fires once, on the ball that gets there."
      </li>
      <li>"Each pick gets its lead-in and run-on. Overlaps merge, so no second is shown twice."</li>
      <li>"Pins go in first, then the rules from the top. Whatever doesn't fit is cut whole."</li>
      <li>"A pick that would take its rule past its share waits, and is offered again last."</li>
      <li>"“Fill the slot” then holds the clips longer, but never into the next ball or clip."</li>
      <li>"Each edition has its own length, padding limit, pins, switches and shares."</li>
      <li>"The clips play in match order. Both the match and its pictures are invented."</li>
    </ol>
    <shortcuts.Sheet commands={commands}/>
    <footer><button on.click={@is_help_open = false}>"Close"</button></footer>
  </Dialog>
}
