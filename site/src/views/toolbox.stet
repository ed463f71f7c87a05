// The tools and spare parts, with a line that says what to do with the chosen one.
import icons { Icon }
import ../rules/part { Kind }
import ../state/hand { Tool }
import ../state/workshop

table advice(tool: Tool, is_holding: Bool) -> Str {
  :link            | false => "Drag from a piston to a ratchet, a shade or a latch. Do it again to unlink them."
  :link            | true  => "Now choose a circled part for the cable's other end."
  _                | true  => "Put it down on a free peg."
  :move            | false => "Click a part to tune it, or drag it to another peg."
  :place(:piston)  | false => "Click a peg that the sunbeam crosses. Warm wax pushes the rod out."
  :place(:ratchet) | false => "Click a peg on the shaft, under the floor. Each tooth lifts the bucket 10 cm."
  :place(:shade)   | false => "Click a peg between the sun and the piston that you want to cool."
  :place(:latch)   | false => "Click any peg. A latch holds its piston's shades until each end of the stroke."
}

pub view Toolbox() {
  <section class="panel" aria-label="Workshop">
    <header>
      <h2>"Workshop"</h2>
      <button
        class="ghost icon small"
        aria-label="Undo"
        data-tip="Undo"
        disabled={not workshop.can_undo}
        on.click={workshop.undo()}
      >
        <Icon name={icons.undo_2}/>
      </button>
      <button
        class="ghost icon small"
        aria-label="Redo"
        data-tip="Redo"
        disabled={not workshop.can_redo}
        on.click={workshop.redo()}
      >
        <Icon name={icons.redo_2}/>
      </button>
      <button class="ghost small" on.click={workshop.ask_to_start_over()}>"Start over"</button>
    </header>
    <div class="tools">
      <ToolButton tool={:move} label="Move"><Icon name={icons.hand}/></ToolButton>
      <ToolButton tool={:link} label="Link"><Icon name={icons.cable}/></ToolButton>
      for kind in Kind.all {
        if workshop.cave.kit.supply(kind) == 0 { continue }
        <ToolButton tool={:place(kind)} label={kind.label} disabled={workshop.spares(kind) == 0}>
          <KindIcon kind={kind}/>
          <span class="spares">{workshop.spares(kind)}</span>
        </ToolButton>
      }
    </div>
    <p class="advice muted" role="status">{advice(hand.tool, hand.held is not none)}</p>
  </section>
}

view ToolButton(tool: Tool, label: Str, children: view(), ...button) {
  <button
    class="tool"
    aria-label={label}
    aria-pressed={hand.tool == tool}
    on.click={hand.choose(tool)}
    ...
  >
    children()
    {label}
  </button>
}

pub view KindIcon(kind: Kind) {
  match kind {
    :piston => <Icon name={icons.arrow_up_from_line}/>
    :ratchet => <Icon name={icons.cog}/>
    :shade => <Icon name={icons.umbrella}/>
    :latch => <Icon name={icons.joystick}/>
  }
}
