// The tools, and a line that says what to do with the one that's picked.
import icons { Icon }
import extra/zoomable/buttons
import ../state/editor { Tool }
import ../state/job
import ../state/viewport

pub view Toolbar() {
  <div class="toolbar">
    <div class="segmented" role="group" aria-label="Tools">
      for tool in Tool.all {
        <button aria-pressed={editor.tool == tool} on.click={editor.pick_tool(tool)}>
          match tool {
            :move => <Icon name={icons.mouse_pointer_2}/>
            :beam => <Icon name={icons.construction}/>
            :duct => <Icon name={icons.air_vent}/>
            :box => <Icon name={icons.square_dot}/>
          }
          {tool.label}
        </button>
      }
    </div>
    <p class="hint">{hint(editor.tool, job.plan.route.nodes.size)}</p>
    if editor.tool != :move {
      <button class="small ghost" on.click={editor.place(viewport.frame.middle)}>
        "Put one in the middle"
      </button>
    }
    <buttons.Buttons
      can_zoom_in={viewport.can_zoom_in}
      can_zoom_out={viewport.can_zoom_out}
      on.zoom={viewport.zoom_by(value)}
    />
  </div>
}

table hint(tool: Tool, node_count: Int) -> Str {
  :beam | _      => "Drag to draw a beam."
  :duct | _      => "Drag to draw a duct."
  :box  | 0      => "Click where the pipes start."
  :box  | 1      => "Now click where they end."
  :box  | _      => "Click the route to break a run, or elsewhere to carry it on."
  :move | 0 or 1 => "Place two boxes, and the pipes will join them."
  :move | _      => "Drag the pipes sideways to steer them, or drag a bend, a box or a duct."
}
