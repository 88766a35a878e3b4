// The player's own towns, each with its stars and what can be done with it.
import icons { Icon }
import extra/data_table
import widgets/dialog
import ../my_towns
import ../rules/listing { Listed }
import ../saves
import ../sharing

pub view TownList() {
  live towns = listing.rows_of(saves.shelf)
  live columns = [
    data_table.column("title", "Town", cell_class: "wrap"),
    data_table.column("stars", "Stars", cell_class: "card-top"),
    data_table.actions_column("Actions", width: 300),
  ]
  live sheet = data_table.table(@towns, town => town.id, @columns)

  <dialog.Dialog class="town-list" aria-label="My towns" on.close={my_towns.close_list()}>
    <header>
      <h2 tabindex="-1" autofocus>"My towns"</h2>
      <button class="icon" aria-label="Close" on.click={my_towns.close_list()}>
        <Icon name={icons.x}/>
      </button>
    </header>
    if @towns.is_empty() {
      <p>
        "You have no towns yet. Build the street that you drive every day, or start from this map."
      </p>
    } else {
      <data_table.Table table={@sheet} label="Your towns" class="towns">
        view cell(town, field) {
          match field {
            "title" => <strong class="title">{town.title}</strong>
            "stars" => <Stars count={town.stars}/>
            else => <Actions town={town}/>
          }
        }
      </data_table.Table>
      if @sheet.page_count > 1 { <data_table.Footer table={@sheet}/> }
    }
    <footer class="choices">
      <button class="primary" on.click={my_towns.build_new()}>"New town"</button>
      <button on.click={my_towns.copy_map()}>"Copy this map"</button>
    </footer>
  </dialog.Dialog>
}

view Stars(count: Int) {
  <span class="won-stars" role="img" aria-label={count.with_noun("star", "stars")}>
    for i in 0..3 {
      <span class.won={i < count}><Icon name={icons.star}/></span>
    }
  </span>
}

view Actions(town: Listed) {
  plan = saves.shelf.towns.get(town.id)?.plan else return

  <div class="choices" role="group" aria-label={town.title}>
    <button class="small" on.click={my_towns.play(town.id)}>"Play"</button>
    <button class="small" on.click={my_towns.change(town.id, plan)}>"Edit"</button>
    <button class="small" on.click={sharing.copy_link(town.title, plan)}>"Copy link"</button>
    <button class="small" on.click={my_towns.delete(town.id, town.title)}>"Delete"</button>
  </div>
}
