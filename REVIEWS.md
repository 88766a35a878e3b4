# Reviews

## 2027-01-09, at 23b814f

One small bug was found, in where a phone's page is scrolled to. No ribbon, star or hint was wrong.

### What was tried

The built site was driven in Chromium, by mouse, keys and emulated touch.

- 300 random towns within the limits were sent as links, and compared with a brute-force model written for this review. The 40 that had to be refused were. The other 260 had the right stars and ribbons at every step, and their hints won the third star. Hints also won maps 1 to 12 and eight more, up to 999999.
- In four towns, the drawn cars crossed no red line in a whole cycle. In the traffic rules for 40,000 random towns with a crossing, no two gray cars came too close, and the avenues' cars never met.
- Links that were damaged, had huge numbers or thousands of junctions, came after a query, came during a drag, or were followed by Back and Forward. Copying one over plain HTTP.
- Odd numbers and text in the editor, removing the shared junction, and a list of 51 towns.
- Double taps on Save, Cancel and Delete, shortcuts behind a dialog, undoing Start over, editing a town that another tab is playing, and full storage.

### Bugs

1. **On a phone, a link that's opened in a tab that's scrolled down leaves the new map scrolled down too.**
   - Input: at 390x800 with a touch screen, open `/#map-12-rc`. Reload, or open `/` in a new tab. Scroll to the bottom, and then go to `/#map-38-bc` in that same tab, as by the address bar.
   - Right answer: map 38 opens at the top of the page, showing the whole first cycle of Grand Avenue's chart. README.md says so in rule 18, and in "On a phone, a map opens at the top of the page". The ticket's case 7 also wants Share this map in view as a map opens.
   - What it did: map 38 opened with the page still 464 px down. The title, the stars, Share this map and all of Grand Avenue's dials were out of sight, so nothing showed which map this was. The first 52 px of the chart's first cycle, which is 111 px deep, were hidden too.
   - Links to map 1 and to an own town also opened with their titles out of sight. If the reload is left out, map 38 does open at the top.

### For the owner to decide

README.md names or allows each of these, and each could hurt a player.

- **A link that's made by hand can freeze the game at every visit.** A letter counts as one character however many accents it has. So take the ticket's Home, and name Oak "a" followed by 100,000 pairs of U+0301 and U+0316. Its link, of 533 KB, is accepted and saved. The page froze for 136 s on opening it, and for 134 s on a reload, since that town is then the open one. Going to another map ends that. With 10,000 pairs it's about 2 s. Should a name and a title have a limit in bytes too?
- **An older draft silently undoes another tab's edit.** Edit Home in two tabs. In one, change the title to Work and save. In the other, rename Oak to Ash and save. The title is Home again, and nothing asks or says so.
- **A reload loses a draft without asking,** however much has been typed.
- **Two tabs that save at the same moment lose turns, even on different maps.** With keys sent to both at once, Baker on map 1 ended at 11 and not 1, and Well on map 2 at 34 and not 39. That took a script, and one person is unlikely to manage it.
