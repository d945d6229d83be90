// The choice of tool, and a line that says what to do next.
import icons { Icon }
import ../state/game
import ../state/hand { Tool }
import ./coach { Coach }

pub view Toolbar() {
  <div class="toolbar">
    <div class="segmented" role="group" aria-label="Tool">
      if game.phase == :over {
        <ToolButton tool={:survey}><Icon name={icons.map}/>"Map"</ToolButton>
      } else {
        <ToolButton tool={:fly}><Icon name={icons.plane}/>"Fly"</ToolButton>
        <ToolButton tool={:sketch}><Icon name={icons.pencil}/>"Sketch"</ToolButton>
      }
      <ToolButton tool={:look}><Icon name={icons.box}/>"3D"</ToolButton>
    </div>
    <Coach/>
  </div>
}

view ToolButton(tool: Tool, children: view()) {
  <button
    aria-pressed={hand.tool == tool}
    disabled={not hand.can_choose(tool)}
    on.click={hand.choose(tool)}
  >
    children()
  </button>
}
