import icons { Icon }
import ../state/tools { Tool }

pub view Toolbar() {
  <div class="segmented tools" role="group" aria-label="Tools">
    for tool in Tool.all {
      <button
        aria-pressed={tools.current == tool}
        disabled={not tools.is_available(tool)}
        on.click={tools.choose(tool)}
      >
        match tool {
          :select => <Icon name={icons.mouse_pointer_2}/>
          :line => <Icon name={icons.pencil_line}/>
          :height => <Icon name={icons.mountain}/>
          :gate => <Icon name={icons.door_open}/>
          :tree => <Icon name={icons.tree_deciduous}/>
          :pin => <Icon name={icons.pin}/>
        }
        {tool.label}
      </button>
    }
  </div>
}
