import test_tabs { BrowserTab, css, open_tab, wait }
import ./helpers/layout { is_in_full_view }
import ./helpers/play { dial, map_title, set_dial, verdict }
import ./helpers/tabs { open_towns }
import ./helpers/towns { answer, choose }
import ./rules/link
import ./rules/map_link
import ./rules/plan { Plan }
import ./rules/samples { home }

with test_tabs

const damaged = "That link is cut short or damaged."
const unplayable = "The town in that link can't be played, so it wasn't added."

// The first sentence of each toast.
fn refusals(tab: BrowserTab) -> List<Text> {
  tab.texts(css(".toast")).map(said => "{said.cut('.').0}.")
}

test "one refusal shows at a time, and stays until a good link opens" {
  tab = open_tab("/#map-37-z")
  tab.click("Pause")
  tab.visit("/#map-38-b")
  wait(1m)
  expect refusals(tab) == [damaged]
  tab.visit("/#map-37-zc")
  expect map_title(tab) == "Open Road 27" and refusals(tab).is_empty()
}

test "OK takes a refusal away, and a link may then be typed in capitals" {
  tab = open_tab("/#map-37-z")
  expect refusals(tab) == [damaged]
  tab.click("OK")
  expect refusals(tab).is_empty() and map_title(tab) == "First Light"
  tab.visit("/#MAP-37-ZC")
  expect map_title(tab) == "Open Road 27" and tab.address() == "/"
}

test "a hint takes a refusal away from its dial" {
  tab = open_tab("/")
  tab.resize(800, 390)
  tab.visit("/#map-37-z")
  expect refusals(tab) == [damaged]
  tab.press("h")
  expect verdict(tab).starts_with("Turn Chapel to 6.") and tab.count(css(".toast")) == 0
  expect is_in_full_view(tab, dial("Chapel"), 390)
}

// What a player may do in Home after a link has been refused, and whether the refusal then stays.
table Sequel          | is_kept: Bool {
  turn                | true
  hint_at_three_stars | true
  play_home           | true
  cancel_edit         | true
  rename              | true
  dismiss             | false
  link_to_home        | false
  link_to_map         | false
  link_over_editor    | false
  map_button          | false
  play_market         | false
  new_town            | false
  delete_home         | false
  hint_by_key         | false
  hint_by_button      | false
}

fn Sequel.play_out(self, tab: BrowserTab, refused: Str) {
  if self == :hint_at_three_stars { set_dial(tab, "Pine", 22) }
  if self is :cancel_edit | :rename | :link_over_editor { choose(tab, "Home", "Edit") }
  tab.visit(refused)
  match self {
    :turn => set_dial(tab, "Pine", 11)
    :hint_at_three_stars | :hint_by_key => tab.press("h")
    :play_home => choose(tab, "Home", "Play")
    :cancel_edit => tab.click("Cancel")
    :rename => {
      tab.type("Title", "Work")
      tab.click("Save")
    }
    :dismiss => tab.click("Dismiss")
    :link_to_home | :link_over_editor => tab.visit("/#" + link.write(home))
    :link_to_map => tab.visit("/#" + map_link.write(1))
    :map_button => tab.click("Map 2")
    :play_market => choose(tab, "Market Town", "Play")
    :new_town => for button in ["My towns", "New town", "Save"] { tab.click(button) }
    :delete_home => {
      choose(tab, "Home", "Delete")
      answer(tab, "Delete")
    }
    :hint_by_button => tab.press_in("Hint", "enter")
  }
}

test "either refusal replaces the other, and stays until it's dismissed or the player moves on" {
  set_time_limit(120s)
  (short, unfit) = (Text("/#map-37-z"), "/#" + link.write(Plan { ..home, cycle: 0 }))
  (earlier, refused, said) = each((unfit, short, damaged), (short, unfit, unplayable))
  sequel = each(Sequel.all)
  tab = open_towns([home, samples.market])
  tab.click("Pause")
  tab.visit(earlier)
  sequel.play_out(tab, refused)
  wait(1m)
  expect refusals(tab) == if sequel.is_kept { [said] } else { [] }
}
