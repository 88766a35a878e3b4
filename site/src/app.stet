import ./game
import ./views/chart { Chart }

view Page() {
  <div class="game dark">
    <header class="top"><h1>"Green All the Way"</h1></header>
    <main class="stage">
      for avenue in game.town.avenues() {
        <section class="board {avenue.name}" aria-label={avenue.title}>
          <Chart avenue={avenue}/>
        </section>
      }
    </main>
  </div>
}
