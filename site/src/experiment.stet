// The Experiment panel, where the viewer changes the conditions and reads what came of it. It isn't
// a dialog, since the pond and the tools have to keep working behind it.
import icons { Icon }
import ./conditions { Midges, PikeCount }
import ./controls

pub var is_open = false

pub fn toggle() { @is_open = not @is_open }

fn close() {
  @is_open = false
  Window.focus("experiment-switch")
}

pub view Experiment() {
  <section class="panel experiment" aria-label="Experiment panel" on.keydown.escape={close()}>
    <header>
      <h2 tabindex="-1" autofocus>"Experiment"</h2>
      <button class="small" on.click={controls.start_again()}>"Start again"</button>
      <button class="ghost icon small" aria-label="Close the panel" on.click={close()}>
        <Icon name={icons.x}/>
      </button>
    </header>
    <div class="condition">
      <span>"Midges"</span>
      <div class="segmented" role="group" aria-label="Midges">
        for midges in Midges.all {
          <button
            class="small"
            aria-pressed={controls.midges == midges}
            on.click={controls.set(:midges(midges))}
          >
            {midges.label}
          </button>
        }
      </div>
    </div>
    <div class="condition">
      <span>"Pike"</span>
      <div class="segmented" role="group" aria-label="Pike">
        for count in 0..=3 {
          <button
            class="small"
            aria-label="{count} pike"
            aria-pressed={controls.pike == count}
            on.click={controls.set(:pike(PikeCount(count)))}
          >
            "{count}"
          </button>
        }
      </div>
    </div>
    <button class="small" on.click={controls.wash_off()}>"Wash off"</button>
  </section>
}
