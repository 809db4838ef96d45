// The bar of tools along the bottom of the window.
import icons { Icon }
import ../pond/hand { Tool }
import ./controls

pub view Toolbar() {
  <nav class="toolbar panel" aria-label="Tools">
    <ToolButton
      tool={:rain}
      label="Rain"
      icon={icons.cloud_rain}
      tip="Hold to rain, and buy them time"
    />
    <ToolButton
      tool={:shrimp}
      label="Shrimp"
      icon={icons.shrimp}
      tip="Hold to scatter shrimp, and make hunters"
    />
    <ToolButton
      tool={:spade}
      label="Dig"
      icon={icons.shovel}
      tip="Drag to dig a channel between pools"
    />
    <ToolButton
      tool={none}
      label="Watch"
      icon={icons.eye}
      tip="Tap a tadpole or a track to follow it. Drag, scroll or pinch to look around"
    />
    <span class="divider"></span>
    <button
      class="ghost icon"
      aria-label="Pause"
      data-tip="Pause"
      aria-pressed={controls.is_paused}
      on.click={controls.toggle_pause()}
    >
      <Icon name={icons.pause}/>
    </button>
    <button
      class="ghost icon"
      aria-label="Fast"
      data-tip="Three times as fast"
      aria-pressed={controls.is_fast}
      on.click={controls.toggle_fast()}
    >
      <Icon name={icons.fast_forward}/>
    </button>
    <button
      class="ghost icon"
      aria-label="Field notebook"
      data-tip="Field notebook"
      on.click={controls.set_reading(true)}
    >
      <Icon name={icons.book_open}/>
    </button>
  </nav>
}

view ToolButton(tool: Tool?, label: Str, icon: icons.Drawing, tip: Str) {
  <button
    class="ghost tool"
    data-tip={tip}
    aria-pressed={controls.tool == tool}
    on.click={controls.choose(tool)}
  >
    <Icon name={icon}/><span>{label}</span>
  </button>
}
