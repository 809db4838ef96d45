// The bar of tools along the bottom of the window.
import icons { Icon }
import ../pond/hand { Tool }
import ./layout { Panel }
import ./pace
import ./tools

table how_to_use(tool: Tool?) -> Str {
  some(:rain)   => "Press and hold to rain, and buy the tadpoles time."
  some(:shrimp) => "Press and hold on the water to scatter shrimp, and make hunters."
  some(:spade)  => "Drag to dig a channel from one pool to another."
  none          => "Tap a tadpole or a track to follow it. Scroll or pinch to zoom."
}

pub view Toolbar(explains_damp: Bool) {
  <nav class="{Panel.toolbar.class} panel" aria-label="Tools">
    if explains_damp and tools.chosen == :rain {
      <p class={Panel.hint.class}>
        "Rain makes burrows damp for the month, and their sleepers burn half as much."
      </p>
    } else if not tools.tried.has(tools.chosen) {
      <p class={Panel.hint.class}>{how_to_use(tools.chosen)}</p>
    }
    <ToolButton tool={:rain} label="Rain" icon={icons.cloud_rain}/>
    <ToolButton tool={:shrimp} label="Shrimp" icon={icons.shrimp}/>
    <ToolButton tool={:spade} label="Dig" icon={icons.shovel}/>
    <ToolButton tool={none} label="Watch" icon={icons.eye}/>
    <span class="divider"></span>
    <IconButton
      label="Pause"
      icon={icons.pause}
      aria-pressed={pace.is_paused}
      on.click={pace.toggle_pause()}
    />
    <IconButton
      label="Fast"
      icon={icons.fast_forward}
      aria-pressed={pace.is_fast}
      on.click={pace.toggle_fast()}
    />
    <IconButton label="Field notebook" icon={icons.book_open} on.click={pace.set_reading(true)}/>
  </nav>
}

view ToolButton(tool: Tool?, label: Str, icon: icons.Drawing) {
  <button class="ghost tool" aria-pressed={tools.chosen == tool} on.click={tools.choose(tool)}>
    <Icon name={icon}/><span>{label}</span>
  </button>
}

view IconButton(label: Str, icon: icons.Drawing, ...button) {
  <button class="ghost icon" aria-label={label} data-tip={label} ...><Icon name={icon}/></button>
}
