// The Experiment panel, where the viewer changes the conditions and reads what came of it. It isn't
// a dialog, since the pond and the tools have to keep working behind it.
import browser
import icons { Icon }
import page
import ./chart { Chart }
import ./conditions { Midges, PikeCount }
import ./controls
import ./heading
import ./record { Reading }
import ./tally { Zone }

// The panel's last row counts as in sight once this much of it shows.
const share_in_sight = 0.9

pub var is_open = false

pub fn toggle() { @is_open = not @is_open }

// The focus goes back to the panel's switch, unless the viewer has put it somewhere else.
pub fn close() {
  if page.exists(".experiment:focus-within") { Window.focus("experiment-switch") }
  @is_open = false
}

pub view Experiment(reading: Reading?) {
  <section class="panel experiment" aria-label="Experiment panel" tabindex="-1">
    <header>
      <h2 tabindex="-1" autofocus>"Experiment"</h2>
      <button class="small" on.click={controls.start_again()}>"Start again"</button>
      <button class="ghost icon small" aria-label="Close the panel" on.click={close()}>
        <Icon name={icons.x}/>
      </button>
    </header>
    <div class="condition">
      <span>"Midges"</span>
      <div class="segmented" role="group" aria-label="Midges">
        for midges in Midges.all {
          <button
            class="small"
            aria-pressed={controls.midges == midges}
            on.click={controls.set(:midges(midges))}
          >
            {midges.label}
          </button>
        }
      </div>
    </div>
    <div class="condition">
      <span>"Pike"</span>
      <div class="segmented" role="group" aria-label="Pike">
        for count in 0..=3 {
          <button
            class="small"
            aria-label="{count} pike"
            aria-pressed={controls.pike_count == count}
            on.click={controls.set(:pike(PikeCount(count)))}
          >
            "{count}"
          </button>
        }
      </div>
    </div>
    if reading is some(latest) {
      <Chart points={latest.points} changes={latest.changes}/>
      <Figures reading={latest}/>
    }
  </section>
}

view Figures(reading: Reading) {
  var has_more_below = false

  // A phone shows no scroll bar, so the panel has to say when its last row is out of sight.
  fn watch(row: HTMLElement) {
    IntersectionObserver(
      entries => for entry in entries {
        @has_more_below = entry.intersection_ratio < share_in_sight
      },
      threshold: share_in_sight,
    ).observe(row)
  }

  <div class="figures">
    <h3>"In the last minute"</h3>
    <dl>
      for zone in Zone.all {
        score = reading.last_minute.in_zone(zone)
        <div>
          <dt>{heading.title(zone)}</dt>
          <dd>"{score.meals.with_noun("meal", "meals")}, {score.taken} taken"</dd>
        </div>
      }
    </dl>
  </div>
  <div id="last-figures" class="figures dyed" on.mount={watch(element)}>
    <div>
      <h3>"Dyed beetles"</h3>
      <p>
        "{reading.dyed_alive} alive, {reading.dyed_at_rim} at the rim, {reading.dyed_taken} taken"
      </p>
    </div>
    <button class="small" on.click={controls.wash_off()}>"Wash off"</button>
  </div>
  if @has_more_below {
    <div class="more">
      <button class="primary small" on.click={Window.scroll_into_view("last-figures")}>
        "More"
        <Icon name={icons.chevron_down}/>
      </button>
    </div>
  }
}
