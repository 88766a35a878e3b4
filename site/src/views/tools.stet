// The buttons for turning the chosen dial a second at a time, and for taking changes back.
import icons { Icon }
import ../commands
import ../game

pub view Tools() {
  <div class="tools">
    <Nudger/>
    <div class="actions">
      <button class="hint" disabled={game.stars == 3} on.click={commands.give_hint()}>
        <Icon name={icons.lightbulb}/>"Hint"
      </button>
      <Tool label="Undo" icon={icons.undo_2} disabled={not game.can_undo} on.click={game.undo()}/>
      <Tool label="Redo" icon={icons.redo_2} disabled={not game.can_redo} on.click={game.redo()}/>
      <Tool
        label="Start over"
        icon={icons.rotate_ccw}
        disabled={game.town == game.map.town}
        on.click={game.start_over()}
      />
    </div>
  </div>
}

view Nudger() {
  live junction = game.town.junctions[game.chosen.junction]
  live light = @junction.light_for(game.chosen.avenue)

  <div class="nudger" role="group" aria-label="The chosen dial">
    <Tool
      label="A second earlier"
      icon={icons.minus}
      disabled={@junction.is_locked}
      on.click={game.nudge(game.chosen.junction, -1)}
    />
    <p>
      <strong>
        {@junction.name} if @junction.is_locked { " (locked)" }
      </strong>
      <small>"{@light.green} s of green"</small>
    </p>
    <Tool
      label="A second later"
      icon={icons.plus}
      disabled={@junction.is_locked}
      on.click={game.nudge(game.chosen.junction, 1)}
    />
  </div>
}

view Tool(label: Str, icon: icons.Drawing, ...button) {
  <button class="icon" aria-label={label} data-tip={label} ...><Icon name={icon}/></button>
}
