// The buttons along the bottom, and the hint above them.
import icons { Icon }
import widgets/tooltips
import ./controls { Tool }
import ./experiment
import ./help

pub view Toolbar(...footer) {
  <footer ...>
    if controls.hint is some(hint) { <p class="hint">{hint}</p> }
    <div class="panel toolbar">
      <div class="segmented" role="group" aria-label="Tool">
        <ToolButton tool={:crumbs}><Icon name={icons.cookie}/></ToolButton>
        <ToolButton tool={:slap}><Icon name={icons.hand}/></ToolButton>
        <ToolButton tool={:follow}><Icon name={icons.locate_fixed}/></ToolButton>
        <ToolButton tool={:dye}><Icon name={icons.pipette}/></ToolButton>
      </div>
      <Switch
        label="Color by hunger"
        is_on={controls.shows_hunger}
        on.flip={controls.toggle_hunger()}
      >
        <Icon name={icons.palette}/>
      </Switch>
      <Switch label="Pause" is_on={controls.is_paused} on.flip={controls.toggle_pause()}>
        <Icon name={icons.pause}/>
      </Switch>
      <Switch label="Fast forward" is_on={controls.is_fast} on.flip={controls.toggle_fast()}>
        <Icon name={icons.fast_forward}/>
      </Switch>
      <Switch
        id="experiment-switch"
        label="Experiment"
        is_on={experiment.is_open}
        on.flip={experiment.toggle()}
      >
        <Icon name={icons.flask_conical}/>
      </Switch>
      <button
        class="ghost icon"
        aria-label="About this pond"
        data-tip="About this pond"
        on.click={help.open()}
      >
        <Icon name={icons.info}/>
      </button>
    </div>
  </footer>
  <tooltips.Tooltips/>
}

view ToolButton(tool: Tool, children: view()) {
  <button aria-pressed={controls.tool == tool} on.click={controls.choose(tool)}>
    children()
    <span>{tool.label}</span>
  </button>
}

view Switch(label: Str, is_on: Bool, on.flip, children: view(), ...button) {
  <button
    class="ghost icon"
    aria-label={label}
    data-tip={label}
    aria-pressed={is_on}
    on.click={on.flip()}
    ...
  >
    children()
  </button>
}
