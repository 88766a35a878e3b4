import json
import test_tabs { BrowserTab, css, open_tab }
import ./helpers/play {
  dial_settings, goals, junction_names, map_title, set_dial, stars, start_of, widths,
}
import ./helpers/tabs { open_towns, towns_key }
import ./helpers/towns { agree, answer, choose, editing_home, listed, open_new_town, warnings }
import ./helpers/variants { Owned, Variant }
import ./rules/link
import ./rules/samples { home }
import ./rules/shelf { Shelf }

with test_tabs

test "a new name keeps the dials and stars, and a new place asks before it clears them" {
  tab = open_towns([home])
  second = open_tab("/")
  set_dial(tab, "Pine", 22)
  choose(tab, "Home", "Edit")
  expect tab.value("Pine's dial") == "10"
  tab.type("Pine's name", "Fir")
  tab.click("Save")
  for each_tab in [tab, second] {
    expect start_of(each_tab, "Fir") == 22 and stars(each_tab) == (3, 3)
  }

  set_dial(second, "Oak", 1)
  set_dial(tab, "Elm", 46)
  saved = tab.stored(:local, towns_key)
  choose(tab, "Home", "Edit")
  tab.type("Elm's place from the west", "55")
  tab.click("Save")
  answer(tab, "Keep editing")
  expect tab.stored(:local, towns_key) == saved and tab.value("Elm's place from the west") == "55"

  tab.click("Save")
  answer(tab, "Save and clear")
  for each_tab in [tab, second] {
    expect start_of(each_tab, "Fir") == 10 and widths(each_tab) == ["16 s", "6 s"]
    expect goals(each_tab) == ["1 s", "15 s", "22 s"] and stars(each_tab) == (1, 1)
    expect each_tab.is_disabled("Undo")
  }
}

test "a draft outlasts whatever happens to its town in another tab, and a link that's opened" {
  tab = editing_home()
  tab.type("Title", "Kept")
  other = open_tab("/")
  choose(other, "Home", "Delete")
  answer(other, "Delete")
  tab.visit("/#" + link.write(samples.market))
  tab.click("Save")
  expect map_title(tab) == "Kept" and listed(tab) == ["Market Town: 0", "Kept: 1"]
}

test "a draft outlasts a map's link, and the map is there when the editor is left" {
  tab = open_towns([home])
  choose(tab, "Home", "Edit")
  tab.type("Title", "Kept")
  tab.visit("/#map-37-zc")
  expect tab.value("Title") == "Kept"
  tab.click("Cancel")
  expect map_title(tab) == "Open Road 27" and listed(tab) == ["Home: 1"]
}

test "a map's link that's opened over the editor says nothing, and Save opens the town" {
  tab = editing_home()
  tab.type("Title", "Work")
  tab.visit("/#map-37-zc")
  expect tab.count(css(".toast, dialog")) == 0
  tab.click("Save")
  expect map_title(tab) == "Work" and listed(tab) == ["Work: 1"]
}

test "a reload loses the draft, and leaves its town as it was" {
  tab = open_towns([home])
  set_dial(tab, "Pine", 22)
  choose(tab, "Home", "Edit")
  tab.type("Title", "Work")
  tab.reload()
  expect map_title(tab) == "Home" and start_of(tab, "Pine") == 22 and stars(tab) == (3, 3)
  expect listed(tab) == ["Home: 3"]
}

// Both tabs are editing Home, and the second has renamed Oak.
fn editing_home_twice() -> (BrowserTab, BrowserTab) {
  (first, second) = (editing_home(), open_tab("/"))
  choose(second, "Home", "Edit")
  second.type("Oak's name", "Ash")
  (first, second)
}

test "Save asks before it replaces an edit that was made elsewhere" {
  (first, second) = editing_home_twice()
  first.type("Title", "Work")
  first.click("Save")
  second.click("Save")
  expect warnings(second) == (true, false)
  answer(second, "Keep editing")
  expect second.value("Ash's name") == "Ash"
  expect map_title(first) == "Work" and junction_names(first) == ["Oak", "Pine", "Elm"]

  second.click("Save")
  agree(second)
  for tab in [first, second] {
    expect listed(tab) == ["Home: 1"] and junction_names(tab) == ["Ash", "Pine", "Elm"]
  }
}

test "playing a town elsewhere isn't editing it" {
  (first, second) = editing_home_twice()
  first.click("Cancel")
  set_dial(first, "Pine", 22)
  second.click("Save")
  expect junction_names(second)[0] == "Ash"
    and start_of(second, "Pine") == 22
    and stars(second) == (3, 3)
}

test "Save says both that a town was edited elsewhere, and that its dials and stars would go" {
  (first, second) = editing_home_twice()
  first.type("Elm's green", "32")
  first.click("Save")
  answer(first, "Save and clear")
  set_dial(first, "Pine", 23)
  second.click("Save")
  expect warnings(second) == (true, true)
  answer(second, "Keep editing")
  first.reload()
  expect dial_settings(first)[2] == "Green for 32 seconds, from second 45"
  expect start_of(first, "Pine") == 23 and stars(first) == (3, 3)
}

test "Save asks about an edit that this tab hasn't heard of" {
  tab = open_towns([home])
  choose(tab, "Home", "Edit")
  unheard = tab.stored(:local, towns_key).map(it => it.replace("Home", "Work"))
  tab.store(:local, towns_key, unheard, is_heard: false)
  tab.click("Save")
  expect warnings(tab) == (true, false) and tab.stored(:local, towns_key) == unheard
  agree(tab)
  expect listed(tab) == ["Home: 1"]
}

// What another tab has done to a town by the time of the player's next press in the editor.
type Elsewhere = nothing | played | edited(Variant) | deleted
type Rounds = List<(Elsewhere, Bool)> where 1 <= it.size <= 4

// The press is on Save, or if a question is open it's the answer, which the Bool gives.
test "whenever a town changes elsewhere, Save replaces no edit that it hasn't asked about" (
  drafted: Variant,
  rounds: Rounds,
) {
  set_time_limit(120s)
  opened = Variant { is_retitled: false, is_moved: false }
  tab = open_towns([home])
  choose(tab, "Home", "Edit")
  tab.type("Title", drafted.plan().title)
  if drafted.is_moved { tab.type("Elm's place from the west", "55") }
  var town: Owned? = Owned { id: 0, variant: opened }
  var asked_about: Variant? = none
  for (elsewhere, is_agreed) in rounds {
    town = match elsewhere {
      :nothing => town
      :played => town.map(it => Owned { ..it, starts: [0, 12, 45] })
      :edited(variant) => Owned { id: 0, variant }
      :deleted => none
    }

    var others = Shelf {}
    if town is some(it) { others.towns["0"] = it.kept() }
    tab.store(:local, towns_key, json.encode(others))
    if asked_about is none {
      tab.click("Save")
    } else if is_agreed {
      agree(tab)
    } else {
      answer(tab, "Keep editing")
    }

    is_declined = asked_about is not none and not is_agreed
    due = if town is some(it) and it.variant != asked_about and not is_declined {
      (it.variant != opened, it.variant.is_moved != drafted.is_moved)
    } else {
      (false, false)
    }

    expect warnings(tab) == due
    stored = json.decode<Shelf>(tab.stored(:local, towns_key) else "")
    if due == (false, false) and not is_declined {
      left = town.map(it => if it.variant.is_moved == drafted.is_moved {
        it.starts
      } else {
        [0, 10, 45]
      })

      expect stored.towns.values()
        == [Owned { id: 0, variant: drafted, starts: left else [0, 10, 45] }.kept()]
      return
    }

    expect stored == others and tab.value("Title") == drafted.plan().title
    asked_about = if is_declined { none } else { town?.variant }
  }
}

test "a town that's built while storage is full can be played, and is kept once there's room" {
  tab = open_new_town()
  tab.set_storage_full(true)
  tab.click("Save")
  set_dial(tab, "Second", 16)
  tab.set_storage_full(false)
  set_dial(tab, "Second", 17)
  tab.reload()
  expect map_title(tab) == "My Town" and start_of(tab, "Second") == 17
}
