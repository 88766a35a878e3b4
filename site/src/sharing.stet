// Sending a map or a town as a link, and opening one that's been sent.
import browser
import router
import widgets/toasts
import ./game
import ./my_towns
import ./refusal
import ./rules/link
import ./rules/map_link
import ./rules/own_town { judge }
import ./rules/plan { Plan }
import ./saves
import ./travel

// A test can't make the browser's own clipboard refuse, so it's behind a port.
pub port Copier {
  write(text: Str) within 10s -> copied | refused
}

pub data BrowserCopier {}

pub BrowserCopier is Copier {
  fn write(self, text: Str) -> Copier.write {
    if await Clipboard.write(text) { :copied } else { :refused }
  }
}

// A link that the browser wouldn't copy, for the player to copy by hand.
pub var uncopied: Text? = none

pub fn dismiss_link() { @uncopied = none }

pub fn copy_link(title: Str, plan: Plan) { copy_address(title, link.write(plan)) }

pub fn share_map() {
  match game.origin {
    :numbered(number) => copy_address(game.map.title, map_link.write(number))
    :own(_, built) => copy_link(game.map.title, built.plan)
  }
}

// What's shared is in the fragment, which a browser never sends to a server.
action copy_address(title: Text, fragment: Text) {
  restart if running

  address = "{window.origin}/#{fragment}"
  if await Copier.write(address) is :copied {
    toasts.show("The link to “{title}” is copied.", kind: :success)
  } else {
    @uncopied = address
  }
}

// The page has no other use for a fragment, so any at all is a link, or what's left of one.
task open_links {
  restart on router.fragment()

  text = router.fragment()
  if text.is_empty() { return }

  // Otherwise a reload would open the link again, wherever the player had gone since.
  router.replace("/")
  refusal.drop()
  if map_link.read(text) is some(number) {
    travel.go_to_map(number)
    return my_towns.close_list()
  }

  plan = link.read(text)
    else return refusal.show("That link is cut short or damaged. Ask for it to be sent again.")
  :fit(built) = judge(plan)
    else return refusal.show("The town in that link can't be played, so it wasn't added.")
  travel.go_to_town_just_saved(saves.receive_town(built))
  my_towns.close_list()
}
