// The charts of a town that's being built, as it would open.
import ../rules/town { Avenue, Town }
import ../screen
import ./chart { Drawing }
import ./frame { Frame, percent_along, room_at }

pub view Preview(town: Town) {
  for avenue in town.avenues() {
    <figure class="preview {avenue.name}">
      <figcaption>
        <strong>{avenue.title}</strong>
        for heading in avenue.headings() {
          width = town.ribbon(heading).width
          <span class="opening {heading.name}">
            if width == 0 { "{heading.title} blocked" } else { "{heading.title} {width} s" }
          </span>
        }
      </figcaption>
      <Names town={town} avenue={avenue}/>
      <Drawing town={town} frame={Frame.of(town, avenue, screen.is_narrow)}/>
    </figure>
  }
}

view Names(town: Town, avenue: Avenue) {
  <div class="names">
    for (index, place) in town.places_on(avenue) key index {
      <span
        class.shared={town.junctions[index].is_shared()}
        style.--along="{percent_along(avenue, place)}%"
        style.--room="{percent_along(avenue, room_at(town, avenue, place))}%"
      >
        {town.junctions[index].name}
      </span>
    }
  </div>
}
