// The buttons for turning the chosen dial a second at a time, and for taking changes back.
import icons { Icon }
import ../chosen
import ../game
import ../hints
import ../turns

pub view Tools() {
  <div class="tools">
    <Nudger/>
    <div class="actions">
      <button class="hint" disabled={game.stars == 3} on.click={hints.give()}>
        <Icon name={icons.lightbulb}/>"Hint"
      </button>
      <Tool label="Undo" icon={icons.undo_2} disabled={not turns.can_undo} on.click={turns.undo()}/>
      <Tool label="Redo" icon={icons.redo_2} disabled={not turns.can_redo} on.click={turns.redo()}/>
      <Tool
        label="Start over"
        icon={icons.rotate_ccw}
        disabled={game.town == game.map.town}
        on.click={turns.start_over()}
      />
    </div>
  </div>
}

view Nudger() {
  live junction = game.town.junctions[chosen.dial.junction]
  live light = @junction.light_for(chosen.dial.avenue)

  <div class="nudger" role="group" aria-label="The chosen dial">
    <Tool
      label="A second earlier"
      icon={icons.minus}
      disabled={@junction.is_locked}
      on.click={turns.nudge(chosen.dial.junction, -1)}
    />
    <p>
      <strong>
        {@junction.name} if @junction.is_locked { " (locked)" }
      </strong>
      <small>"{@light.green} s of green"</small>
    </p>
    <Tool
      label="A second later"
      icon={icons.plus}
      disabled={@junction.is_locked}
      on.click={turns.nudge(chosen.dial.junction, 1)}
    />
  </div>
}

view Tool(label: Str, icon: icons.Drawing, ...button) {
  <button class="icon" aria-label={label} data-tip={label} ...><Icon name={icon}/></button>
}
