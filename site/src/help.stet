// The dialog that tells of the pond, and lists the keys.
import widgets/dialog
import widgets/shortcuts
import ./appetite
import ./keyboard
import ./larder

pub var is_open = false

pub fn open() { @is_open = true }

pub view Help() {
  <dialog.Dialog aria-label="About this pond" on.close={@is_open = false}>
    // Otherwise the button would get the focus, and a short window would scroll down to it.
    <h2 tabindex="-1" autofocus>"About this pond"</h2>
    <p>
      "Food drifts in at the edge of a raft, and that's where the pike strikes too. So a hungry "
      "whirligig works its way outward, and a full one slips back in."
    </p>
    <p>
      "A beetle never holds more than {larder.largest_reserve}, where {appetite.full_reserve} "
      "is full, so it leaves any crumb or midge that won't fit on the water for the others."
    </p>
    <p>
      "None of them can see the raft. Each guesses its place from the bodies beside it and the "
      "ripples under it, which also tell it of food and danger."
    </p>
    <p>
      "So in the heading and in the Experiment panel, rim and middle go by each beetle's own "
      "estimate, and a stray counts as at the rim."
    </p>
    <p>
      "In that panel you can change the midges and the pike. Dye some beetles in the middle of a "
      "raft, and its chart shows them coming out to feed."
    </p>
    <p>"Scroll or pinch to zoom. A right click always slaps, and a slap can drive off the pike."</p>
    <shortcuts.Sheet commands={keyboard.commands}/>
    <footer>
      <button class="primary" on.click={@is_open = false}>"Back to the pond"</button>
    </footer>
  </dialog.Dialog>
}
