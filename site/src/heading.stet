// The panel with the title, the key to the colors, and how the rim and the middle are faring.
import icons { Icon }
import ./census { ZoneCensus }
import ./tally { Zone }

pub table title(zone: Zone) -> Str {
  :rim    => "At the rim"
  :middle => "In the middle"
}

var is_folded = false

pub view Heading(zones: [ZoneCensus], shows_hunger: Bool) {
  <header class="panel heading" class.folded={@is_folded}>
    <div class="title">
      <h1>"The Hungry Edge"</h1>
      <button
        class="ghost icon small"
        aria-label={if @is_folded { "Unfold the heading" } else { "Fold the heading" }}
        aria-expanded={not @is_folded}
        on.click={@is_folded = not @is_folded}
      >
        <Icon name={if @is_folded { icons.chevron_down } else { icons.chevron_up }}/>
      </button>
    </div>
    <p class="muted tagline">"The food is at the rim. So is the pike."</p>
    if shows_hunger {
      <p class="key"><span>"Full"</span><span class="ramp"></span><span>"Starving"</span></p>
    }
    <dl>
      for zone in zones {
        <div>
          <dt>{title(zone.zone)}</dt>
          <dd>
            if zone.hunger is some(hunger) { "{hunger}% hungry" } else { "Nobody" }
          </dd>
          <dd>{zone.score.meals.with_noun("meal", "meals")}</dd>
          <dd>"{zone.score.taken} taken"</dd>
        </div>
      }
    </dl>
  </header>
}
