import icons { Icon }
import ../state/pen { Tool }

fn icon_of(tool: Tool) -> icons.Drawing {
  match tool {
    :select => icons.mouse_pointer_2
    :sketch => icons.pencil
    :extend => icons.lasso
    :erase => icons.eraser
  }
}

pub view Toolbox() {
  <div class="segmented" role="group" aria-label="Map tools">
    for tool in Tool.all {
      <button class="small" aria-pressed={pen.tool == tool} on.click={pen.take_up(tool)}>
        <Icon name={icon_of(tool)}/>{tool.label}
      </button>
    }
  </div>
}
