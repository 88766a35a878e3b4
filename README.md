# Green All the Way

A puzzle about timing traffic lights. Each junction has a dial, which sets when in the cycle its light turns green. Turning it slides that junction's stripes along a chart of distance against time. Fit a slanted ribbon through all the green gaps in each direction, and watch the cars drive it.

There are ten maps, and the last four add a crossing avenue that shares one dial. After them comes the open road, where each map is made up from its number. You can also build towns of your own, and send a friend any map or town as a link.

It's a web page written in Stet, whose pages are experimental. It has only been tried in Chromium.

## How to play

- Drag a dial round, or drag its stripes along the chart. The arrow keys and the − and + buttons turn it by a second, and Shift with an arrow turns it by five. Escape puts back a dial that you're dragging.
- Your score is your narrowest ribbon. The first star is for a ribbon in every direction, the third is for the best score that the map allows, and the second is for two thirds of that.
- The faint rays show how far traffic gets before a red cuts it off. Hint names the next dial to turn, takes you to it, and costs nothing.
- A star opens Next map. On the open road, Previous map goes back.
- Share this map, beside the title, copies a link to the map or town that you're on.
- My towns lists your own towns, to play, edit, share or delete. New town and Copy this map there open the editor.
- Your dials and stars are kept in the browser, and shared by its tabs. Press ? for the help.

To run it you need Node 22.15 or later.

    stet run --watch          # serves it at http://127.0.0.1:8080
    stet test --scripts       # runs the tests, some of them in Chromium
    stet prove                # proves the claims
    stet release --scripts    # writes the site to site/dist

`--scripts` lets the test of colors start site/drivers/screenshots.mjs, which reads a screenshot for it. Without the flag that test isn't checked, and the run is inconclusive.

## The rules

### What must always hold

1. Timings are whole seconds. Every light, distance and ribbon is an integer.
2. Turning a dial never changes how long its green lasts.
3. The reported ribbon is the widest that clears every light, including across the end of the cycle.
4. A car inside the ribbon never meets red. A car of either color that's driving inside it is never stopped, and one that's standing in a queue isn't inside it.
5. A light's green looks green and its red looks red, on its dial, in its stripes and on the street.
6. Right after a hint, the dial that it names is in sight, and is the one that the keys and the buttons turn.
7. Dials and stars belong only to the map or town that they were played on. Going from map to map, sharing and opening a link change nobody's dials or stars. Building, editing or deleting a town changes no other town or map.
8. Every town that can be played keeps the limits and all of these rules, and its third star can be won. No click, touch or key in it ends in an error.
9. A link gives exactly the map or town that was shared, with nobody's progress, or is refused and changes nothing. It goes on working in later versions.
10. A map never changes once it's published, even a made-up one, since dials and stars are saved under its number.
11. Save never replaces an edit that the player hasn't seen without asking.

### Lights, ribbons and cars

- At the crossing, one avenue's green is the other's red, with four seconds of red for both in between. The shared dial is drawn beside each chart, and shows that avenue's green.
- Some maps have locked dials, so that their two avenues can't be solved one after the other.
- Of two bands that are equally wide, the ribbon is the one that starts earlier in the cycle.
- Cars that set off inside a ribbon are colored, and have the inner lane to themselves. Gray cars set off outside it in the outer lane, and may join it as they leave a queue. One that would then be stopped again is left out. A light gets no more gray cars than its green can let through, and a very wide ribbon may leave room for none.
- Cars may jump when a dial turns, since they drive as if the dials had always stood that way.
- Red is thick and green is thin, on a dial as on the chart. The chart's dots have their direction's color.

### Turns and hints

- A drag wins only the stars of the place where it's let go.
- Asking for a hint turns no dial, and does nothing at three stars or during a drag.
- A hint is marked on its dial, which for the shared junction is the one beside Grand Avenue's chart. The page scrolls only if that dial isn't in full view, clear of the meters and the controls. In a window too low for both the dial and the hint's sentence, the dial comes first.

### Going between maps

- From map 12 on, Previous map opens the map one lower, whether or not the open one has a star.
- From one of the ten maps or an own town, Open Road opens the furthest map played for which every earlier map of the open road has a star, or else map 11. On the open road it stays on the open map. A map counts as played once one of its dials has been turned.
- A reload opens the map or town that was last opened in any tab.
- When another tab turns the open map's dials, this tab takes them up, and drops its undo history, its hint and any drag. A tab that's playing a town follows an edit of it too, and after a deletion opens the numbered map that was last opened in any tab.

### Own towns

- An own town plays like any map, and the stars that its opening dials earn are won at once. They don't count toward the 30, and it has no Next map or Previous map.
- The editor refuses a town that breaks a limit, can't be unblocked or opens at its best score. It says what's wrong, and never corrects a value.
- A town is the same in whatever order its junctions were entered.
- Changing only a town's title or names keeps its dials and stars, though not its undo history. Any other change clears them, and Save asks first, as Delete does.
- Save also asks if the town now differs from the one that the draft was opened from, and one question gives both warnings. Playing the town doesn't count, and nor does an edit that's been put back. Agreeing puts the whole draft in the town's place, and declining keeps the draft open and changes nothing. If the town is edited again while the question is open, Save asks again.
- A draft outlasts a link that's opened, and whatever another tab does to its town. If that town was deleted, Save adds it again without asking.
- A saved town that breaks a limit stays in My towns, where it can be edited or deleted but not played. There and in the editor, a character that's too long is cut to 33 code points, which is still too long. A huge paste into a title or a name is cut short too, but never to a length that's allowed.

An own town has these limits, and its numbers are whole seconds.

- A title has 1 to 30 characters, and needn't be unique. A name has 1 to 8, and is unique in its town, ignoring case and spaces at its ends. Neither can be only spaces.
- A character is what a reader takes for one, such as an emoji or a letter with its accents. It's made of at most 32 code points.
- The cycle is 30 to 90, and a dial is 0 to one less than the cycle.
- Grand Avenue has 2 to 7 junctions, at 8 to 73 from the west. Cross Avenue, if there is one, has 2 to 4, at 4 to 36 from the north, and exactly one of them is shared. Neighbors are at least 10 apart.
- Each avenue sees at least 5 of green and 5 of red at each of its lights. The shared junction's green and dial are Grand Avenue's.

### Links

- In an own town, Share this map copies what Copy link does. The page says that a link is copied, or shows it if the browser refuses.
- A numbered map's link, such as `#map-37-zc`, depends only on the map's number. It has at most 16 characters after the #, with that number in plain digits and two letters that check it. It may be typed in capitals.
- A map's link opens that map however far the player has got, with their own dials and stars, and it plays as if they had reached it. Neither sharing a map nor opening its link adds to My towns. A link to the map that's already open keeps its undo history, and makes it the map that a reload opens.
- A town's link adds that town to My towns. If one there is the same in every respect, that one opens instead.
- Whatever follows a # in the page's address is taken for a link, and is then removed from the address.
- A link's refusal stays until the player dismisses it, opens another link, goes to another map or town, or gets a hint. Only one shows at a time.

### Small screens

- In a window under 1000 px wide, however low, the page shows from the top after a reload, and after any way of going to another map or town.
- At 390x800, every map opens showing at least the first cycle of Grand Avenue's chart. To leave room for that on a phone, a long title is smaller, and past the ten maps a map's brief is below the charts.
- Share this map is an icon with a tooltip, like Undo, so that it fits between the title and the stars.

## Limits that a player can meet

- A reload loses a draft, without asking.
- A map's link that's opened over the editor says nothing. Cancel then shows that map, but Save opens the saved town.
- Two tabs that save within a few milliseconds of each other can lose a turn, even on different maps.
- The towns are stored together, so one stored town that can't be read at all empties My towns. The numbered maps' dials and stars are stored apart, and are safe from that.

## What's proved

These hold for every town and every setting of its dials. They're about the rules' functions, in site/src/rules. The page's own part is only tested: giving them the right map, town and stars, acting on their answers, drawing, and saving in the browser. The proofs say nothing of a call that doesn't finish, or of numbers so large that they overflow, which no map has.

Dials and maps:

- Turning a dial moves its green by just the seconds that it was turned, and leaves every green as long as it was, for both avenues. It changes no other dial, and a locked dial doesn't move.
- The town being played is always the open map's or own town's, with nothing changed but where its free dials stand. That holds whatever the player does, and whatever is in storage.
- Recording a map's dials and then opening it gives the same dials. It never lowers the map's stars, and leaves the other maps' dials and stars alone.
- A player's place on the open road is the furthest map played for which every earlier one has a star, or else map 11. Recording a map never moves that place back, and recording one that's two or more past it doesn't move it at all.
- A numbered map's link has at most 16 characters after the #, has the map's number in plain digits, and reads back as that map.

Own towns, where a plan is the title, cycle and junctions that the editor or a link gives:

- A plan is said to break a limit exactly when it does. That each problem is put down to the right junction, and reading the editor's text as numbers, are only tested. Counting characters and ignoring case are left to Stet's unicode library.
- An own town that can be played keeps the limits, is the town that its plan describes, and opens with fewer than three stars. Its third star can be won. That holds whether it came from the editor, a link or storage. A plan that keeps the limits is refused only if its best score is 0, or it opens at its best.
- Saving, deleting, receiving or playing one town changes no other, and playing one changes no numbered map's dials or stars.
- Playing a town records its dials, and never lowers its stars. Nothing is recorded if it has since been deleted, or changed in more than its title and names. That it opens again with the recorded dials is only tested.
- Saving goes through exactly when the town is new or gone, or its plan is still the one that Save means to replace. Otherwise it changes nothing. That Save means the plan that the draft was opened from, or one that it has asked about, is only tested.
- A save that goes through keeps a town's dials and stars if only its title or names have changed, and otherwise gives it its opening dials and their stars. That Save asks first is only tested.
- Receiving a town that's already in the list leaves the list as it was. Saving and receiving both compare two towns junction by junction, and putting the junctions in order for that is only tested.
- The JSON in a town's link reads back as just the plan that was written. The base64 and the checksum round it are only tested.

Ribbons and cars:

- Each direction meets just the lights on its avenue, each at its distance from the end where the cars come in, and sees its own side of the shared light.
- The shared light is never green for one avenue within four seconds of being green for the other.
- A car that sets off in any second of the reported ribbon, and doesn't slow, finds every light green. Any wider band, wherever it starts, has a second that finds one red.
- The meters, the chart and the cars are given the same band, even when another is as wide. That the chart gets every repeat of it is only tested.
- Each ribbon gets a car for every two seconds of its width. Each of those sets off inside the ribbon, and drives the whole avenue without stopping. No gray car sets off inside it.
- No car, colored or gray, crosses a stop line in a red second.
- No car, colored or gray, ever stops once it's driving inside the ribbon. That there are any gray cars is only tested.

The rules for cars are proved of each car's planned trip, second by second. Finding where a car is on its trip at a given moment is only tested.

The score, the stars and the hints:

- The score is the narrowest of the ribbons, in two directions, or in four where there's a crossing.
- A score of 0 has no stars, and any other has at least one. It has two from two thirds of the best score, and three at the best.
- No setting of the dials beats that best score, and some setting reaches it if the town can be unblocked at all.
- Hints come from a solver. If the ribbons can be made a given width, it finds turns that do it, and no setting does it by moving fewer dials.
- A hint aims at the first star that hasn't been won, or else at the third. There's one whenever that star can be won and the dials don't yet earn it. It asks for just one dial to be turned, and says the fewest that have to be. That it names the right dial and second, so that following the hints wins the star, is only tested.

## What's checked as it runs

When a town is made, it has to have a light, one cycle for all its lights, and just one shared junction if it has a crossing avenue. Each green has to be shorter than its cycle, and a shared one has to leave the other avenue some time. The proofs rely on these.

A link is taken for a plan only if writing that plan gives the same link, checksum and all. The checksum catches accidents. Anyone can make a link by hand, and its town is judged like any other. In the same way, a link is taken for a numbered map only if there is such a map and that's its link, capitals aside.

## What's only tested

- That the published maps haven't changed. The ten chosen ones are pinned, and so are the first 200 made-up ones and the last two.
- That a made-up map is always found, starts blocked and can be won. The tests try a sample of them. A link can lead to any, so all 999,989 were made once, outside the tests. Each was found, and started blocked.
- That hints count down to the star that they promise. A page test wins all ten maps by following them.
- That cars in one lane keep their distance, and that the two avenues' cars are never in the crossing together. That's tried on the maps, and on towns drawn from all that the limits allow.
- What's drawn, including the cars' movement between whole seconds. The dials, stripes, lamps, rays, ribbons and meters of both avenues are compared with a plain model. In Chromium, the last map's cars are measured against its stop lines for a whole cycle, and map 7's stop lines against its junctions.
- That each control does what it says. Random runs of turns, undo, Start over, changes of map, links to maps and reloads are compared with a plain model, in one tab and in two. Dragging, touch, the shortcuts, the layout and keeping the focus in view have tests of their own.
- That a hint's dial gets the focus and comes into view. That's tried on maps 1 to 14, in seven shapes of window, with and without a touch screen.
- That going from map to map changes no dials or stars. The random runs cover it, and one kind goes back and forth between maps 11 and 13.
- That red looks red and green looks green. A screenshot of map 1 is read by hue, at the lamps on the street and in the dials, and at Mill's ring and stripes. That also checks that red is the thick one, and another screenshot checks a dot of each direction. Elsewhere the tests tell red from green by its class, and no other color is checked.
- That the editor and My towns do what they say. Their ticket's eight cases are tests. Random runs of turns, edits, deletions, links and reloads in two tabs are compared with a plain model, and so is what's drawn for a random town.
- That links go on working. One of the first format is pinned, and it's refused when it's cut short anywhere, or has a character dropped, added or changed. Five maps' links are pinned too, and the same slips, and swapped neighbors, are tried on a sample of maps.
- That sharing a map, or opening its link, changes no dials or stars and adds no town. That ticket's seven cases are tests, in sharing.tests and views/panel.tests. A browser's refusal to copy is only tried through a fake.
- That Save asks about an edit that was made elsewhere. Random runs, in which the town is edited, played or deleted before Save and while its question is open, are compared with a plain model.
- That no link or saved town freezes the page. Plans as large as a link can hold are judged within a test's time limit, and a saved town's overlong characters are looked for on the screen after each of its buttons. By hand, in Chromium, a link with 100,000 pairs of accents was refused in 0.6 s, and one of 2 MB in about 2 s. With such a town saved, the page opened in 0.6 s and My towns in 0.3 s.
- That no click, touch or key ends in an error. Random ones are tried in random towns, and after every event of every page test, the chosen dial has to be one that the town has.
- That another map shows from the top, by ten ways of getting there in two shapes of window, and that a link's refusal stays and goes when it should.
- That the first cycle shows at 390x800, on maps 1 to 14 and six own towns, and that names don't overlap, in the fullest town.

The editor's speed isn't tested. By hand, in Chromium, a change to the slowest town that was found showed within 25 ms.

## The code

- site/src/rules has the rules and their claims, with no vars or views. Start with light.stet, route.stet and ribbon.stet.
- For own towns, read plan.stet, limits.stet, own_town.stet and shelf.stet there. draft.stet is what's typed in the editor, and link.stet is the format of a town's link. That must never change, and nor must map_link.stet, the format of a numbered map's.
- score.stet there says what a score means, and the folder proofs has the solver's lemmas. Neither is ever run.
- site/src/plain.tests is the plain model that the page is compared with. Keep it apart from the rules.
- site/src/game.stet has the state of play, and clock.stet has the town's time. my_towns.stet has what the list of towns can do, and sharing.stet copies and opens links.
- site/src/views has the drawings and the controls, each with its styles beside it.

The page uses Stet's look, icons, dialog, toasts, tooltips, shortcuts and undo, and data_table for the list of towns. It leaves out these parts.

- widgets/range_slider is straight and its two thumbs move apart, where a dial is round, wraps, and keeps its green's length.
- extra/gestures pans and zooms, where a drag here needs an angle round a dial.
- widgets/tabs selects as the arrow keys move, so passing over a map would open it and clear the undo history. The maps are plain buttons.
- A hint isn't a toast, since those go away by themselves, and it has to stay until it's been followed.
- The editor's junctions aren't a data_table, since they're the fields of a form, which must stay where they are while they're typed in.
