# Green All the Way

A puzzle about timing traffic lights. Each junction has a dial, which sets when in the cycle its light turns green. Turning it slides that junction's stripes along a chart of distance against time. Fit a slanted ribbon through all the green gaps in each direction, and watch the cars drive it.

There are ten maps, and the last four add a crossing avenue that shares one dial. After them comes the open road, where each map is made up from its number.

It's a web page written in Stet, whose pages are experimental. It has only been tried in Chromium.

## How to play

- Drag a dial round, or drag its stripes along the chart. The arrow keys and the − and + buttons turn it by a second, and Shift with an arrow turns it by five. Escape puts back a dial that you're dragging.
- Your score is your narrowest ribbon. The first star is for a ribbon in every direction, the third is for the best score that the map allows, and the second is for two thirds of that.
- The faint rays show how far traffic gets before a red cuts it off. Hint names the next dial to turn, and costs nothing.
- Your dials and stars are kept in the browser. Press ? for the help.

To run it you need Node 22.15 or later.

    stet run --watch    # serves it at http://127.0.0.1:8080
    stet test           # runs the tests, some of them in Chromium
    stet prove          # proves the claims
    stet release        # writes the site to site/dist

## The rules

1. Timings are whole seconds. Every light, distance and ribbon is an integer.
2. Turning a dial never changes how long its green lasts.
3. The reported ribbon is the widest that clears every light, including across the end of the cycle.
4. A car inside the ribbon never meets red.

Where the brief is silent, this is what was decided.

- A car is inside a ribbon if it sets off inside it. Those cars are colored, and have the inner lane to themselves, so that no queue can make them late. The gray cars in the outer lane set off outside it, and may be stopped again even after a ribbon has caught up with them.
- The cars always show the dials as they now stand, as if they had stood that way all evening. So turning a dial can make them jump.
- At the crossing, one avenue's green is the other's red, with four seconds of red for both in between. The shared dial is drawn beside each chart, showing that avenue's green.
- Some maps have locked dials. Without them the two avenues could be solved one after the other, and sharing a dial would never call for a compromise.

## What's proved

These hold for every town and every setting of its dials. They say nothing of numbers so large that they overflow, which no map has.

- Turning a dial moves its green by just the seconds that it was turned, and leaves every green as long as it was, for both avenues. It changes no other dial, and a locked dial doesn't move.
- A car that sets off in any second of the reported ribbon, and doesn't slow, finds every light green. Any wider band, wherever it starts, has a second that finds one red.
- Each ribbon gets a car for every two seconds of its width. Each of those sets off inside the ribbon, and drives the whole avenue without stopping.
- No car, colored or gray, crosses a stop line in a red second.
- The shared light is never green for both avenues at once.
- Recording a map's dials never lowers its stars, and leaves the other maps' records alone.

The claims about ribbons and cars take each light's distance, and the side of the shared light that a direction sees, from `Junction.stop_for`. That function is only tested.

## What's only tested

- That the score is the narrowest ribbon, and that the stars follow from it.
- That the third star is the best possible, and that hints lead there by the fewest dials. The solver is compared with trying every setting of small towns, and a page test wins all ten maps by following its hints.
- That made-up maps start blocked and can be won.
- That cars in one lane keep their distance, and that the two avenues' cars are never in the crossing together.
- Everything that's drawn, including the cars' movement between whole seconds. Page tests read back the stripes, ribbons, rays, meters, lamps and cars.
- Dragging, touch, the keys, undo, saving, and the layout at several sizes.

## The code

- site/src/rules has the rules and their claims, with no vars or views. Start with light.stet, route.stet and ribbon.stet.
- site/src/game.stet has the state of play, and clock.stet has the town's time.
- site/src/views has the drawings and the controls, each with its styles beside it.

The page uses Stet's look, icons, dialog, tooltips, shortcuts and undo. It leaves out these parts.

- widgets/range_slider is straight and its two thumbs move apart, where a dial is round, wraps, and keeps its green's length.
- extra/gestures pans and zooms, where a drag here needs an angle round a dial.
- widgets/tabs selects as the arrow keys move, so passing over a map would open it and clear the undo history. The maps are plain buttons.
- widgets/toasts go away by themselves, and a hint has to stay until it's been followed.
