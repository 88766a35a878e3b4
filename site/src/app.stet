import widgets/tooltips
import ./game
import ./views/chart { Chart }
import ./views/dial { Dials }
import ./views/map_list { MapList }
import ./views/panel { Panel }
import ./views/street { Street }

view Page() {
  <div
    on.keydown.escape={game.cancel_drag()}
    class="game dark"
    class.crossed={game.town.shared_index() is not none}
  >
    <header class="top">
      <h1><Logo/>"Green All the Way"</h1>
      <MapList/>
    </header>
    <main class="stage">
      <Street/>
      for avenue in game.town.avenues() {
        <section class="board {avenue.name}" aria-label={avenue.title}>
          <Dials avenue={avenue}/>
          <Chart avenue={avenue}/>
        </section>
      }
      <Panel/>
    </main>
    <tooltips.Tooltips/>
  </div>
}

view Logo() { <img src="/icon.svg" alt="" width="28" height="28"/> }
