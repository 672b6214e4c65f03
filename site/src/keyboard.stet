// What each key does. The help lists them from `commands`.
import browser
import shading { Vec2, vec2 }
import widgets/shortcuts { Command }
import ./controls { Tool }
import ./experiment
import ./help

type Action =
  | choose(Tool)
  | aim(Vec2)
  | use_tool
  | let_go
  | hunger
  | pause
  | fast
  | experiment
  | zoom_in
  | zoom_out
  | help

pub const commands: List<Command<Action>> = [
  Command { id: :choose(:crumbs), label: "Crumbs", keys: "1" },
  Command { id: :choose(:slap), label: "Slap", keys: "2" },
  Command { id: :choose(:follow), label: "Follow", keys: "3" },
  Command { id: :choose(:dye), label: "Dye", keys: "4" },
  Command { id: :let_go, label: "Stop following, and show the whole pond", keys: "0" },
  Command { id: :aim(vec2(-1, 0)), label: "Aim left", keys: "left" },
  Command { id: :aim(vec2(1, 0)), label: "Aim right", keys: "right" },
  Command { id: :aim(vec2(0, -1)), label: "Aim up", keys: "up" },
  Command { id: :aim(vec2(0, 1)), label: "Aim down", keys: "down" },
  Command { id: :use_tool, label: "Use the tool where you aim, or in the middle", keys: "x" },
  Command { id: :hunger, label: "Color by hunger", keys: "h" },
  Command { id: :pause, label: "Pause", keys: "p" },
  Command { id: :fast, label: "Fast forward", keys: "f" },
  Command { id: :experiment, label: "Open or close the Experiment panel", keys: "e" },
  Command { id: :zoom_in, label: "Zoom in", keys: "i" },
  Command { id: :zoom_out, label: "Zoom out", keys: "o" },
  Command { id: :help, label: "About this pond", keys: "?" },
]

var listener = shortcuts.Listener()

pub fn press_key(event: KeyEvent) {
  match @listener.press(event, commands) else return {
    :choose(tool) => controls.choose(tool)
    :aim(way) => controls.move_aim(way)
    :use_tool => controls.use_tool_at_aim()
    :let_go => controls.let_go()
    :hunger => controls.toggle_hunger()
    :pause => controls.toggle_pause()
    :fast => controls.toggle_fast()
    :experiment => experiment.toggle()
    :zoom_in => controls.zoom(1.5)
    :zoom_out => controls.zoom(1 / 1.5)
    :help => help.open()
  }
}

// Escape is heard before any element gets it, since a tooltip would keep it. The help closes by
// itself, and a key that's held down mustn't go on to close the panel too.
pub fn listen_for_escape() {
  window.on_keydown(
    event => if event.key == "Escape" and not event.repeat and not help.is_open {
      experiment.close()
    },
    capture: true,
  )
}
