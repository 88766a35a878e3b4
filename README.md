# Green All the Way

Green All the Way is a puzzle about timing traffic lights so that cars get through a town without stopping. Each junction has a dial, which sets when in the cycle its light turns green. Turning it slides that junction's stripes along a chart of distance against time. You try to fit a slanted ribbon through all the green gaps in each direction, and then watch the cars drive it.

There are ten maps, and the last four add a crossing avenue that shares one dial. After them comes the open road, where each map is made up from its number. You can also build towns of your own, and send a friend any map or town as a link.

The game is a web page written in Stet, whose pages are experimental. It has only been tried in Chromium.

## Run it, and win the first map

You need Stet, and Node 22.15 or later.

1. Run `stet run --watch` in this folder, and open http://127.0.0.1:8080. A new player starts on map 1, First Light, with the dials Mill at 5, Baker at 25 and Chapel at 21. The meters say that Eastbound has a ribbon of 6 s, and that Westbound is blocked.
2. Click Baker's dial, and press Shift+Up four times to turn it to 5. The ribbons are now 19 s and 14 s wide, which wins two stars.
3. Click Chapel's dial, and press Down four times to turn it to 25. Both ribbons are 18 s wide, which wins the third star. The page says "Perfect!", and Next map takes you on.

## How to play

- Drag a dial round, or drag its stripes along the chart. The arrow keys and the − and + buttons turn it by a second, and Shift with an arrow turns it by five. Escape puts back a dial that you're dragging.
- Your score is your narrowest ribbon. The first star is for a ribbon in every direction, the third is for the best score that the map allows, and the second is for two thirds of that. A star opens Next map.
- The faint rays show how far traffic gets before a red cuts it off. Hint names the next dial to turn, takes you to it, and costs nothing.
- Share this map, beside the title, copies a link to the map or town that you're on.
- My towns lists your own towns, to play, edit, share or delete. New town and Copy this map there open the editor.
- Your dials and stars are kept in the browser, and shared by its tabs. Press ? for the help.

## The rules

### What must always hold

1. Timings are whole seconds. Every light, distance and ribbon is an integer.
2. Turning a dial never changes how long its green lasts.
3. The reported ribbon is the widest that clears every light, including across the end of the cycle.
4. A car inside the ribbon never meets red. A car of either color that's driving inside it is never stopped, and one that's standing in a queue isn't inside it.
5. A light's green looks green and its red looks red, on its dial, in its stripes and on the street.
6. Right after a hint, the dial that it names is in sight, and is the one that the keys and the buttons turn.
7. Dials and stars belong only to the map or town that they were played on. Going from map to map, sharing and opening a link change nobody's dials or stars. Building, editing or deleting a town changes no other town or map.
8. Every town that can be played keeps the limits and all of these rules, and its third star can be won. No click, touch or key in it ends in an error.
9. A link gives exactly the map or town that was shared, with nobody's progress, or is refused and changes nothing. It goes on working in later versions.
10. A map never changes once it's published, even a made-up one, since dials and stars are saved under its number.
11. Save never replaces an edit that the player hasn't seen without asking.

### Lights, ribbons and cars

- At the crossing, one avenue's green is the other's red, with four seconds of red for both in between. The shared dial is drawn beside each chart, and shows that avenue's green.
- Some maps have locked dials, so that their two avenues can't be solved one after the other.
- Of two bands that are equally wide, the ribbon is the one that starts earlier in the cycle.
- Cars that set off inside a ribbon are colored, and have the inner lane to themselves. Gray cars set off outside it in the outer lane, and may join it as they leave a queue. One that would then be stopped again is left out. A light gets no more gray cars than its green can let through, and a very wide ribbon may leave room for none.
- Cars may jump when a dial turns, since they drive as if the dials had always stood that way.
- Red is thick and green is thin, on a dial as on the chart. The chart's dots have their direction's color.

### Turns and hints

- A drag wins only the stars of the place where it's let go.
- Asking for a hint turns no dial, and does nothing at three stars or during a drag.
- A hint is marked on its dial, which for the shared junction is the one beside Grand Avenue's chart. The page scrolls only if that dial isn't in full view, clear of the meters and the controls. In a window too low for both the dial and the hint's sentence, the dial comes first.

### Going between maps

- From map 12 on, Previous map opens the map one lower, whether or not the open one has a star.
- From one of the ten maps or an own town, Open Road opens the furthest map played for which every earlier map of the open road has a star, or else map 11. On the open road it stays on the open map. A map counts as played once one of its dials has been turned.
- A reload opens the map or town that was last opened in any tab.
- When another tab turns the open map's dials, this tab takes them up, and drops its undo history, its hint and any drag. A tab that's playing a town follows an edit of it too, and after a deletion opens the numbered map that was last opened in any tab.

### Own towns

- An own town plays like any map, and the stars that its opening dials earn are won at once. They don't count toward the 30, and it has no Next map or Previous map.
- The editor refuses a town that breaks a limit, can't be unblocked or opens at its best score. It says what's wrong, and never corrects a value.
- A town is the same in whatever order its junctions were entered.
- Changing only a town's title or names keeps its dials and stars, though not its undo history. Any other change clears them, and Save asks first, as Delete does.
- Save also asks if the town now differs from the one that the draft was opened from, and one question gives both warnings. Playing the town doesn't count, and nor does an edit that's been put back. Agreeing puts the whole draft in the town's place, and declining keeps the draft open and changes nothing. If the town is edited again while the question is open, Save asks again.
- A draft outlasts a link that's opened, and whatever another tab does to its town. If that town was deleted, Save adds it again without asking.
- A saved town that breaks a limit stays in My towns, where it can be edited or deleted but not played. There and in the editor, a character that's too long is cut to 33 code points, which is still too long. A huge paste into a title or a name is cut short too, but never to a length that's allowed.

An own town has these limits, and its numbers are whole seconds.

- A title has 1 to 30 characters, and needn't be unique. A name has 1 to 8, and is unique in its town, ignoring case and spaces at its ends. Neither can be only spaces.
- A character is what a reader takes for one, such as an emoji or a letter with its accents. It's made of at most 32 code points.
- The cycle is 30 to 90, and a dial is 0 to one less than the cycle.
- Grand Avenue has 2 to 7 junctions, at 8 to 73 from the west. Cross Avenue, if there is one, has 2 to 4, at 4 to 36 from the north, and exactly one of them is shared. Neighbors are at least 10 apart.
- Each avenue sees at least 5 of green and 5 of red at each of its lights. The shared junction's green and dial are Grand Avenue's.

### Links

- In an own town, Share this map copies what Copy link does. The page says that a link is copied, or shows it if the browser refuses.
- A numbered map's link, such as `#map-37-zc`, depends only on the map's number. It has at most 16 characters after the #, with that number in plain digits and two letters that check it. It may be typed in capitals.
- A map's link opens that map however far the player has got, with their own dials and stars, and it plays as if they had reached it. Neither sharing a map nor opening its link adds to My towns. A link to the map that's already open keeps its undo history, and makes it the map that a reload opens.
- A town's link adds that town to My towns. If one there is the same in every respect, that one opens instead.
- Whatever follows a # in the page's address is taken for a link, and is then removed from the address.
- A link's refusal stays until the player dismisses it, opens another link, goes to another map or town, or gets a hint. Only one shows at a time.

### Small screens

- In a window under 1000 px wide, however low, the page shows from the top after a reload, and after any way of going to another map or town.
- At 390x800, every map opens showing at least the first cycle of Grand Avenue's chart. To leave room for that on a phone, a long title is smaller, and past the ten maps a map's brief is below the charts.
- Share this map is an icon with a tooltip, like Undo, so that it fits between the title and the stars.

## Limits that a player can meet

- A reload loses a draft, without asking.
- A map's link that's opened over the editor says nothing. Cancel then shows that map, but Save opens the saved town.
- Two tabs that save within a few milliseconds of each other can lose a turn, even on different maps.
- The towns are stored together, so one stored town that can't be read at all empties My towns. The numbered maps' dials and stars are stored apart, and are safe from that.

## What's proved

These hold of the functions in site/src/rules, for every town and every setting of its dials. They say nothing of a call that doesn't finish or whose numbers overflow.

- A car that sets off inside the reported ribbon, and doesn't slow, finds every light on its avenue green. Any wider band has a second that finds one red. The meters, the chart and the cars are given the same band.
- The shared light is never green for one avenue within four seconds of being green for the other.
- No car's planned trip crosses a stop line in a red second, or stops once it's driving inside the ribbon. Each ribbon gets a colored car for every two seconds of its width, and no gray car sets off inside it.
- Turning a dial moves its green by just that many seconds, and changes no green's length and no other dial. A locked dial doesn't move. Whatever is done or stored, the town in play differs from its map only in where its free dials stand.
- The score and the stars are as "How to play" says. No setting beats the best score, and some setting reaches it if the town can be unblocked.
- A hint aims at the first star that hasn't been won, or else the third, and there's one whenever that star can be won and the dials don't yet earn it. It turns just one dial, and says the fewest that have to be turned. That it names the right dial and second is only tested.
- Recording a map's or a town's dials never lowers its stars, and changes no other map or town. A numbered map then opens with those dials, which for an own town is only tested. Nothing is recorded for a town that has since been deleted, or changed in more than its title and names.
- A player's place on the open road is as "Going between maps" says, and no play moves it back.
- A town is said to break a limit exactly when it does, with Stet's unicode library trusted to count characters and ignore case. Reading the editor's numbers, and naming the junction at fault, are only tested.
- An own town that can be played keeps the limits, is the town that was described, and opens with fewer than three stars. Its third star can be won. One that keeps the limits is refused only if it can't be unblocked or opens at its best.
- Saving, deleting or receiving a town changes no other, and receiving one that's already listed changes nothing. Putting the junctions in order, so that two towns can be compared, is only tested.
- A save goes through exactly when the town is new, gone or still the one that Save means to replace, and otherwise changes nothing. It keeps the dials and stars if only the title or names have changed, and otherwise resets them. Which town Save means to replace, and what it asks first, are only tested.
- A numbered map's link has at most 16 characters, has its number, and reads back as that map. The JSON in a town's link reads back as that town, but the base64 and the checksum round it are only tested.

The proofs rely on checks that run whenever a town is made. It has to have a light, one cycle for all its lights, and just one shared junction if it has a crossing, and each green has to fit its cycle. Every link is also checked as it's read, by writing it again. Anyone can make a link by hand, and its town is judged like any other.

## What's only tested

All that the page does with those functions is only tested, including drawing, moving the cars and saving in the browser.

- The drawings are compared with a plain model, and the last map's cars are measured against its stop lines. Screenshots of map 1 check red, green and the dots' colors, and no other color is checked.
- Random runs of turns, undo, links, reloads, edits, deletions and saves are compared with plain models, in one tab and in two. Random clicks, touches and keys end in no error. A browser's refusal to copy is only tried through a fake.
- Following the hints wins all ten maps and random towns, and a hint's dial comes into view in seven shapes of window.
- Gray cars appear, cars in one lane keep their distance, and the two avenues' cars are never in the crossing together.
- The ten chosen maps, the first 200 made-up ones and the last two are pinned, as are six links. A sample of made-up maps start blocked and can be won. All 999,989 were made once, outside the tests.
- The largest links are judged within a test's time limit, and no overlong character is drawn in full. The page's speed is only measured by hand. In Chromium, a link of nearly 2 MB was refused in under half a second.
- The layout, the focus and scrolling are measured in windows from a small phone's to a laptop's.

## Working on the code

    stet test --scripts       # runs the tests, some of them in Chromium
    stet prove                # proves the claims
    stet release --scripts    # writes the site to site/dist

`--scripts` lets the tests of colors start site/drivers/screenshots.mjs, which reads a screenshot for them. Without it the run is inconclusive. All the tests take over ten minutes, so use `--only WORD` while you work. The paths below are under site/src.

- The folder rules has the rules and their claims, with no vars or views. Start with light.stet, route.stet and ribbon.stet. For own towns, read plan.stet, limits.stet, own_town.stet and shelf.stet. The formats in link.stet and map_link.stet must never change.
- game.stet has the board that's in play, and its score. turns.stet, drag.stet, chosen.stet and hints.stet have what a player does on it. travel.stet puts another board in play, and saves.stet has all of the storage.
- my_towns.stet has what the list of towns can do, and editing.stet saves a draft. sharing.stet copies and opens links, and refusal.stet says why one wasn't opened.
- The folder views has the drawings and the controls, each with its styles beside it.
- A file's tests are beside it, and the folder helpers has what the page tests share.
- The spec functions, rules/score.stet and plain.tests say what's right, so keep them apart from the code that they check. The folder rules/proofs has the solver's lemmas.
- rules/generator.stet keeps its own numbers, so that no change to a limit can change a published map.

The page uses Stet's look, icons, dialog, toasts, tooltips, shortcuts and undo, and data_table for the list of towns. It leaves out these parts.

- widgets/range_slider is straight and its two thumbs move apart, where a dial is round, wraps, and keeps its green's length.
- extra/gestures pans and zooms, where a drag here needs an angle round a dial.
- widgets/tabs selects as the arrow keys move, so passing over a map would open it and clear the undo history. The maps are plain buttons.
- A hint isn't a toast, since those go away by themselves, and it has to stay until it's been followed.
- The editor's junctions aren't a data_table, since they're the fields of a form, which must stay where they are while they're typed in.
