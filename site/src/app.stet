// A puzzle in which traffic lights are timed so that cars get through in both directions.
import icons { Icon }
import router
import widgets/dialog
import widgets/toasts
import widgets/tooltips
import ./commands
import ./editing
import ./game
import ./my_towns
import ./screen
import ./sharing
import ./views/chart { Chart }
import ./views/dial { Dials }
import ./views/editor { Editor }
import ./views/help { Help }
import ./views/map_list { MapList }
import ./views/panel { Panel }
import ./views/street { Street }
import ./views/town_list { TownList }
import ./views/uncopied_link { UncopiedLink }

with sharing.Copier = sharing.BrowserCopier {}

view Page() {
  // The editor takes the game's place, and none of its keys are shortcuts.
  <div class="app dark" on.keydown={if editing.job is none { commands.press(event) }}>
    if editing.job is some(job) { <Editor job={job}/> } else { <Game/> }
    if commands.shows_help { <Help/> }
    if my_towns.is_listing { <TownList/> }
    if sharing.uncopied is some(address) { <UncopiedLink address={address}/> }
    <dialog.ConfirmDialog/>
    <toasts.ToastList/>
    <tooltips.Tooltips/>
  </div>
}

view Game() {
  // In one column, a map can be opened from far down the page.
  task show_from_top {
    restart on game.map_id

    if not screen.is_narrow { return }

    // After a link or a reload the router keeps putting the page back where it was, so a plain
    // scroll is undone. Going to the present address ends that, and adds nothing to the history. It
    // has to come after the router has begun.
    await next_draw()
    router.push(Href.on_this_site(router.url) else "/")

    // Behind a dialog, the router leaves the page where it is.
    await next_draw()
    Window.scroll("html", 0, 0)
  }

  <div class="game" class.crossed={game.town.has_crossing()}>
    <header class="top">
      <h1><img src="/icon.svg" alt="" width="28" height="28"/>"Green All the Way"</h1>
      <MapList/>
      <button
        class="my-towns"
        class.current={game.map_id is :own(_)}
        autofocus={editing.has_left_editor}
        on.click={my_towns.open_list()}
      >
        "My towns"
      </button>
      <button
        class="icon"
        aria-label="How to play"
        data-tip="How to play"
        on.click={commands.open_help()}
      >
        <Icon name={icons.circle_question_mark}/>
      </button>
    </header>
    <main class="stage">
      <Street/>
      for avenue in game.town.avenues() {
        <section class="board {avenue.name}" aria-label={avenue.title}>
          <Dials avenue={avenue}/>
          <Chart avenue={avenue}/>
        </section>
      }
      <Panel/>
    </main>
  </div>
}
