// The buttons along the bottom of the window.
import icons { Drawing, Icon }
import ./garden { Tool }

pub view Toolbar() {
  <div class="toolbar panel" role="toolbar" aria-label="The gardener's tools">
    <ToolButton tool={:fertilizer} label="Fertilize" icon={icons.sparkles}/>
    <ToolButton tool={:spade} label="Cut" icon={icons.shovel}/>
    <ToolButton tool={:hand} label="Move" icon={icons.hand}/>
    <hr/>
    <Toggle
      label="Prices"
      icon={icons.radio}
      is_on={garden.shows_prices}
      on.press={garden.toggle_prices()}
    />
    <Toggle
      label="Pause"
      icon={icons.pause}
      is_on={garden.pace == :paused}
      on.press={garden.toggle_pace(:paused)}
    />
    <Toggle
      label="Hurry"
      icon={icons.fast_forward}
      is_on={garden.pace == :fast}
      on.press={garden.toggle_pace(:fast)}
    />
  </div>
}

view ToolButton(tool: Tool, label: Str, icon: Drawing) {
  <Toggle label={label} icon={icon} is_on={garden.tool == tool} on.press={garden.choose(tool)}/>
}

view Toggle(label: Str, icon: Drawing, is_on: Bool, on.press) {
  <button class="ghost" aria-pressed={is_on} on.click={on.press()}>
    <Icon name={icon}/><span>{label}</span>
  </button>
}
