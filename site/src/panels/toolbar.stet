// The drawing tools, and the ready-made electrodes.
import icons { Icon }
import widgets/menus
import ../designs { Design }
import ../easel { Brush, BrushSize, Tool }
import ../session
import ./slider { Slider }

var tool = Tool.grain
var size: BrushSize = 3
pub live brush = Brush { tool: @tool, size: @size }

pub fn pick(chosen: Tool) { @tool = chosen }

pub view Toolbar() {
  <div class="tools">
    <div class="segmented">
      <button
        aria-pressed={@tool == :grain}
        data-tip="Click or drag to draw a grain of graphite"
        data-tip-keys="G"
        on.click={pick(:grain)}
      >
        <Icon name={icons.hexagon}/>"Grain"
      </button>
      <button
        aria-pressed={@tool == :channel}
        data-tip="Drag to cut a channel for the liquid"
        data-tip-keys="C"
        on.click={pick(:channel)}
      >
        <Icon name={icons.spline}/>"Channel"
      </button>
    </div>
    <label>
      "Size"
      <Slider class="slider" min="1" max="6" setting={@size} on.choose={@size = BrushSize(value)}/>
    </label>
    <button class="ghost" disabled={not session.can_undo} on.click={session.send(:draw(:undo))}>
      <Icon name={icons.undo_2}/>"Undo"
    </button>
    <button
      class="ghost push"
      data-tip="Send the charge back, and keep the drawing and any dead lithium"
      on.click={session.send(:empty)}
    >
      <Icon name={icons.battery}/>"Empty"
    </button>
    <button
      class="ghost"
      data-tip="Empty the battery, and clear its dead lithium too"
      on.click={session.send(:new_battery)}
    >
      <Icon name={icons.battery_plus}/>"New battery"
    </button>
    <menus.Menu>
      view label() { "Electrodes" <Icon name={icons.chevron_down}/> }
      for design in Design.all {
        <menus.MenuItem on.click={session.send(:load(design))}>{design.label}</menus.MenuItem>
      }
    </menus.Menu>
  </div>
}
