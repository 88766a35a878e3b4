# Reviews

## 2027-01-09, at 23b814f

One small bug was found, in where a phone's page is scrolled to. No ribbon, star or hint was wrong.

### What was tried

The built site was driven in Chromium, by mouse, keys and emulated touch.

- 300 random towns within the limits were sent as links, and compared with a brute-force model written for this review. The 40 that had to be refused were. The other 260 had the right stars and ribbons at every step, and their hints won the third star. Hints also won maps 1 to 12 and eight more, up to 999999.
- In four towns, the drawn cars crossed no red line in a whole cycle. In the traffic rules for 40,000 random towns with a crossing, no two gray cars came too close, and the avenues' cars never met.
- Links that were damaged, had huge numbers or thousands of junctions, came after a query, came during a drag, or were followed by Back and Forward. Copying one over plain HTTP.
- Odd numbers and text in the editor, removing the shared junction, and a list of 51 towns.
- Double taps on Save, Cancel and Delete, shortcuts behind a dialog, undoing Start over, editing a town that another tab is playing, and full storage.

### Bugs

1. **On a phone, a link that's opened in a tab that's scrolled down leaves the new map scrolled down too.**
   - Input: at 390x800 with a touch screen, open `/#map-12-rc`. Reload, or open `/` in a new tab. Scroll to the bottom, and then go to `/#map-38-bc` in that same tab, as by the address bar.
   - Right answer: map 38 opens at the top of the page, showing the whole first cycle of Grand Avenue's chart. README.md says so in rule 18, and in "On a phone, a map opens at the top of the page". The ticket's case 7 also wants Share this map in view as a map opens.
   - What it did: map 38 opened with the page still 464 px down. The title, the stars, Share this map and all of Grand Avenue's dials were out of sight, so nothing showed which map this was. The first 52 px of the chart's first cycle, which is 111 px deep, were hidden too.
   - Links to map 1 and to an own town also opened with their titles out of sight. If the reload is left out, map 38 does open at the top.

### For the owner to decide

README.md names or allows each of these, and each could hurt a player.

- **A link that's made by hand can freeze the game at every visit.** A letter counts as one character however many accents it has. So take the ticket's Home, and name Oak "a" followed by 100,000 pairs of U+0301 and U+0316. Its link, of 533 KB, is accepted and saved. The page froze for 136 s on opening it, and for 134 s on a reload, since that town is then the open one. Going to another map ends that. With 10,000 pairs it's about 2 s. Should a name and a title have a limit in bytes too?
- **An older draft silently undoes another tab's edit.** Edit Home in two tabs. In one, change the title to Work and save. In the other, rename Oak to Ash and save. The title is Home again, and nothing asks or says so.
- **A reload loses a draft without asking,** however much has been typed.
- **Two tabs that save at the same moment lose turns, even on different maps.** With keys sent to both at once, Baker on map 1 ended at 11 and not 1, and Well on map 2 at 34 and not 39. That took a script, and one person is unlikely to manage it.

## 2027-01-09, at 0595040

This second review looked where the first didn't. It found two small bugs, and one is a panic. No dial, star or town was lost in play.

### What was tried

The built site was driven in Chromium, by mouse, keys and emulated touch. Ribbons and cars weren't compared with a model again.

- Towns whose only free dials are on Cross Avenue. The right and middle buttons, and a press that starts off a dial and ends on one.
- About 9,000 random steps in two tabs: clicks, keys, links and resizes in the middle of a drag, a second finger, typing in the editor, and reloads. Nothing panicked, no numbered map lost a star, and its saved dials matched the page at each of 279 checks.
- Storage that's blocked, cleared by another tab, or cut short. A tab that was frozen, or brought back by Back, after another had played. A clipboard that takes 12 s to answer.
- Titles with half an emoji, control characters, quotes and markup, through Save, a reload and a link. Links with bad percent signs, a text fragment or /index.html. Deleting from a sorted list.
- Four maps and six full towns, with the widest letters, Japanese, emoji and Hebrew, in nine windows from 320 to 2560 px wide. None scrolled sideways or had a control covered. Rule 18 also held for twelve maps that were reopened at each step of winning them.
- A minute of driving and 300 far-off maps in one tab. The heap stayed near 5 MB, and each map opened within 0.1 s.

### Bugs

1. **The page can panic in a town whose Grand Avenue dials are all locked.**
   - Input: at 1366x768 with a mouse, choose My towns, New town and Add Cross Avenue. Lock First, Second and Third, and save. Before using any dial, press the left button on the street, move onto New 1's dial, and let go. A right click on First's stripes in the chart does it too.
   - Right answer: nothing happens, as when Third is left unlocked. The editor accepts this town, with a best score of 4 s, and rule 14 says that an own town plays like any map.
   - What it did: it panicked with "every junction has a dial", and showed "Something went wrong." It did so again after a reload, and in a town of this kind that came as a link. Nothing was lost and play could go on. It stopped once a dial had been clicked.

2. **On a short phone, or one on its side, Next map opens the new map scrolled down.**
   - Input: at 800x390 with a touch screen, turn Baker on map 1 to 0. Scroll down to Next map, and tap it.
   - Right answer: map 2 opens at the top. README.md says "On a phone, a map opens at the top of the page", and makes no exception for a low one. If that's meant only for taller phones, it's the sentence that's wrong.
   - What it did: map 2 opened 576 px down, showing only the lower part of its chart and "Open a ribbon in every direction for the first star." Its title, stars, meters and dials were all out of sight. At 375x553 it opened 149 px down, without its title, stars or Share this map. At 360x640 it opened at the top.

The first review's bug is still there, and needs no reload. At 390x800, open `/` in a new browser, go to `/#map-12-rc`, scroll to the bottom, and go to `/#map-38-bc`. Map 38 opens 464 px down.

### For the owner to decide

- **A map's link that's opened over the editor seems to do nothing.** README.md says that the draft outlasts the link. But with New town open, going to `/#map-37-zc` shows no message and removes the link from the address. Save then opens the new town, so the player never sees map 37.
- **"That link is cut short or damaged" stays up after a good link has opened.** Go to `/#map-37-z`, and then to `/#map-37-zc`. Map 37 opens, and the page still says to ask for the link again. Until that's dismissed it can cover Hint, Undo and Start over, at 390x800 and at 1366x768. At 800x390 it also hid Chapel's dial on map 1 when the H key gave a hint for it, where rule 6 wants that dial in sight.
