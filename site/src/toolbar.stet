// The buttons along the bottom, and the keys that do the same.
import browser
import icons { Icon }
import shading { Vec2, vec2 }
import widgets/dialog
import widgets/shortcuts { Command }
import widgets/tooltips
import ./appetite
import ./controls { Tool }
import ./experiment
import ./larder

type Action =
  | choose(Tool)
  | aim(Vec2)
  | use_tool
  | let_go
  | hunger
  | pause
  | fast
  | experiment
  | zoom_in
  | zoom_out
  | help

const commands: List<Command<Action>> = [
  Command { id: :choose(:crumbs), label: "Crumbs", keys: "1" },
  Command { id: :choose(:slap), label: "Slap", keys: "2" },
  Command { id: :choose(:follow), label: "Follow", keys: "3" },
  Command { id: :choose(:dye), label: "Dye", keys: "4" },
  Command { id: :let_go, label: "Stop following, and show the whole pond", keys: "0" },
  Command { id: :aim(vec2(-1, 0)), label: "Aim left", keys: "left" },
  Command { id: :aim(vec2(1, 0)), label: "Aim right", keys: "right" },
  Command { id: :aim(vec2(0, -1)), label: "Aim up", keys: "up" },
  Command { id: :aim(vec2(0, 1)), label: "Aim down", keys: "down" },
  Command { id: :use_tool, label: "Use the tool where you aim, or in the middle", keys: "x" },
  Command { id: :hunger, label: "Color by hunger", keys: "h" },
  Command { id: :pause, label: "Pause", keys: "p" },
  Command { id: :fast, label: "Fast forward", keys: "f" },
  Command { id: :experiment, label: "Open or close the Experiment panel", keys: "e" },
  Command { id: :zoom_in, label: "Zoom in", keys: "i" },
  Command { id: :zoom_out, label: "Zoom out", keys: "o" },
  Command { id: :help, label: "About this pond", keys: "?" },
]

var listener = shortcuts.Listener()
var shows_help = false

pub fn press_key(event: KeyEvent) {
  match @listener.press(event, commands) else return {
    :choose(tool) => controls.choose(tool)
    :aim(way) => controls.move_aim(way)
    :use_tool => controls.use_tool_at_aim()
    :let_go => controls.let_go()
    :hunger => controls.toggle_hunger()
    :pause => controls.toggle_pause()
    :fast => controls.toggle_fast()
    :experiment => experiment.toggle()
    :zoom_in => controls.zoom(1.5)
    :zoom_out => controls.zoom(1 / 1.5)
    :help => @shows_help = true
  }
}

// Escape is heard before any element gets it, since a tooltip would keep it. The help closes by
// itself, and a key that's held down mustn't go on to close the panel too.
fn listen_for_escape() {
  window.on_keydown(
    event => if event.key == "Escape" and not event.repeat and not @shows_help {
      experiment.close()
    },
    capture: true,
  )
}

pub view Toolbar() {
  <footer on.mount={listen_for_escape()}>
    if controls.hint is some(hint) { <p class="hint">{hint}</p> }
    <div class="panel toolbar">
      <div class="segmented" role="group" aria-label="Tool">
        <ToolButton tool={:crumbs}><Icon name={icons.cookie}/></ToolButton>
        <ToolButton tool={:slap}><Icon name={icons.hand}/></ToolButton>
        <ToolButton tool={:follow}><Icon name={icons.locate_fixed}/></ToolButton>
        <ToolButton tool={:dye}><Icon name={icons.pipette}/></ToolButton>
      </div>
      <Switch
        label="Color by hunger"
        is_on={controls.shows_hunger}
        on.flip={controls.toggle_hunger()}
      >
        <Icon name={icons.palette}/>
      </Switch>
      <Switch label="Pause" is_on={controls.is_paused} on.flip={controls.toggle_pause()}>
        <Icon name={icons.pause}/>
      </Switch>
      <Switch label="Fast forward" is_on={controls.is_fast} on.flip={controls.toggle_fast()}>
        <Icon name={icons.fast_forward}/>
      </Switch>
      <Switch
        id="experiment-switch"
        label="Experiment"
        is_on={experiment.is_open}
        on.flip={experiment.toggle()}
      >
        <Icon name={icons.flask_conical}/>
      </Switch>
      <button
        class="ghost icon"
        aria-label="About this pond"
        data-tip="About this pond"
        on.click={@shows_help = true}
      >
        <Icon name={icons.info}/>
      </button>
    </div>
  </footer>
  <tooltips.Tooltips/>
  if @shows_help { <Help/> }
}

view ToolButton(tool: Tool, children: view()) {
  <button aria-pressed={controls.tool == tool} on.click={controls.choose(tool)}>
    children()
    <span>{tool.label}</span>
  </button>
}

view Switch(label: Str, is_on: Bool, on.flip, children: view(), ...button) {
  <button
    class="ghost icon"
    aria-label={label}
    data-tip={label}
    aria-pressed={is_on}
    on.click={on.flip()}
    ...
  >
    children()
  </button>
}

view Help() {
  <dialog.Dialog aria-label="About this pond" on.close={@shows_help = false}>
    // Otherwise the button would get the focus, and a short window would scroll down to it.
    <h2 tabindex="-1" autofocus>"About this pond"</h2>
    <p>
      "Food drifts in at the edge of a raft, and that's where the pike strikes too. So a hungry "
      "whirligig works its way outward, and a full one slips back in."
    </p>
    <p>
      "A beetle never holds more than {larder.largest_reserve}, where {appetite.full_reserve} "
      "is full, so it leaves any crumb or midge that won't fit on the water for the others."
    </p>
    <p>
      "None of them can see the raft. Each guesses its place from the bodies beside it and the "
      "ripples under it, which also tell it of food and danger."
    </p>
    <p>
      "So in the heading and in the Experiment panel, rim and middle go by each beetle's own "
      "estimate, and a stray counts as at the rim."
    </p>
    <p>
      "In that panel you can change the midges and the pike. Dye some beetles in the middle of a "
      "raft, and its chart shows them coming out to feed."
    </p>
    <p>"Scroll or pinch to zoom. A right click always slaps, and a slap can drive off the pike."</p>
    <shortcuts.Sheet commands={commands}/>
    <footer>
      <button class="primary" on.click={@shows_help = false}>"Back to the pond"</button>
    </footer>
  </dialog.Dialog>
}
