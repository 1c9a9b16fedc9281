# Survey Sight Line Planner

Before driving out, a survey crew chief wants to know how few tripod setups will see every boundary corner, with the leaves on the trees or off. This page lets her find out on a newspaper map of a made-up farm, and print the plan for her crew.

It has no server, and saves the plan in the browser. It's written in Stet, whose pages are experimental, and has been tried only in Chromium.

## Making a first plan

Run `stet run --watch` in this folder, and open http://127.0.0.1:8080. That needs Node 22.15 or later. If you've used the page before, open it in a private window, so that it starts from the first plan.

1. The page opens on five tripod setups, A to E, in winter with a range of 400 ft. The headline is "Corners 1 and 8 remain unseen in winter". A red cross marks where each blocked line strikes, and a note says why.
2. Click A, type 4,690 for its northing and 5,200 for its easting, and press "Move A". You could also drag it there. The headline becomes "Every corner is seen in winter, from 5 setups", and the loop is closed.
3. Flip the switch to summer. The woodlot closes up, and the headline is "Corner 3 remains unseen in summer".
4. In the same way, move C to a northing of 4,760 and an easting of 5,870, and then B to 4,840 and 5,490. Under "Does it survive a delay?", the page now says "Yes. It works with the leaves on or off."
5. Look under "How few would do?". The page's own search gets by with "4 in winter and 5 in summer", so you've matched it. "Use summer plan" would borrow its plan in place of yours.
6. The crew will park at E, so click E and press "Reletter from E". The stakes now read A, B, C as the crew walks.
7. Press "Print for the crew". The printout has the map and the field book, which lists every shot and begins with where to set up:

| Station | Northing | Easting |
|-|-|-|
| A | 4,475 | 5,415 |
| B | 4,690 | 5,200 |
| C | 4,840 | 5,490 |
| D | 4,760 | 5,870 |
| E | 4,460 | 5,680 |

## Terms

- A **station** is a tripod setup. The **loop** joins the stations in walking order, by lines called **legs**. A **shot** is the line from a station to a corner. The **range** is the farthest that the instrument can see.
- The three **settings** are the season, the range and the checkbox "Stay on the parcel".
- A **northing** and an **easting** give a position in whole feet. Both are 5,000 at corner 1, and north is up the map.
- A **pinned** station is a control point, which the plan has to keep.
- The **chosen** station is the one that the buttons name, such as "Remove B". The map rings it, and lights up the ground that it can see. A corner can be chosen instead, to light up where it can be seen from.
- **The keys** are Delete and the arrow keys. A station has them when it has the browser's focus, which Tab can give it without choosing it.
- **A missed save** is a change that another tab saved and this one didn't hear of, as when the browser had frozen it. The tab **catches up** by reading the saved plan again.

## The ten rules that must always hold

1. A corner is covered exactly when some station has a clear line to it within the range.
2. The loop is closed only when every station can see both its neighbors.
3. Changing the season never moves a station.
4. While a station is pinned, nothing moves it, changes its letter or takes it out of the plan.
5. A plan can be borrowed only if it fits the pins, the range and "Stay on the parcel" as they stand. It sees every corner and closes, with 3 ft to spare and no angle under 20°.
6. Pins and "Stay on the parcel" never change which corners a plan covers, or whether its loop is closed.
7. Relettering never moves, adds or removes a station, and each keeps its two neighbors.
8. Relettering never changes which corners are covered, or whether the loop is closed.
9. A click or a tap never moves a station.
10. Delete, the arrow keys, Remove and Move never act on a station that the page showed as neither chosen nor visibly focused.

## The other rules

### Lines and the loop

- Buildings and hedges block a line all year, and trees only in summer. Grazing one counts, but any gap is clear. The pond and the slope of the ground block nothing.
- The range limits legs as well as shots. A line that's both blocked and too long is shown as blocked.
- A loop takes at least three stations. They may be in a row, and it may cross itself.
- One shot is drawn to each corner: the shortest clear one, or else the nearest station's.

### Adding and moving stations

- A station can't stand on a building, a hedge or the pond, within 20 ft of the map's edge, or within 25 ft of another. It can stand in the road, off the parcel, or among trees, where summer blinds it. There can be 26, from A to Z.
- A click on open ground adds a station there. The Add button picks a place at least 3 ft from every building and hedge, though you can put a station closer. Either way, it joins the loop where it adds the least walking.
- A press on a station is a click, which chooses it, until it's more than 6 pixels from where it began. From then on it's a drag, even if it comes back nearer. Escape calls off a drag, and leaves nothing chosen.
- An arrow key chooses the station that has the keys and nudges it 10 ft, or 1 ft with Shift. Delete removes it, and Enter or Space just chooses it.

### The choice and the keys

- The keys go to a station that's added, clicked, tapped or dragged, but not to one that's right-clicked. A station that has them and isn't chosen always has a focus ring, and one that a finger has pressed may have it too.
- The choice and the keys each stay with their station when its letter changes, whatever changes it. If it has left its place and the letters have changed too, it loses both.

### Typing a position

- The fields take the chosen station's northing and easting, and Move applies both together. Each has to be a whole number, with any comma in its place, so "48,00" and "4800.0" are refused.
- If a position is refused, or no station may stand there, the station stays put. The text stays in the fields with the reason, until the station moves, another is chosen or the plan's letters change.
- Pinning shows the station's own position, unless the fields still hold just the text that was refused. Unpinning keeps the text, and any reason but "Unpin it first". That's so whether the button, Undo, Redo or another tab changes the pin.

### Pins and letters

- Up to five stations can be pinned. A pinned one is a triangle, is read out as pinned, and is a "Control point" in the field book.
- Trying to drag, nudge, retype or remove a pinned station says to unpin it first. Clear all keeps it, and no note says that it can go.
- Only the Reletter button reletters a plan. It makes the chosen station A, and the others B, C and so on, round the loop in its present direction. It works on any number of stations, whether or not the loop is closed.
- If that would change a pinned station's letter, nothing changes, and the page names each such station. So one pin can rule out every relettering.

### Suggested plans

- In a suggested plan, each leg and each corner's shot stays at least 3 ft from everything that blocks in the plan's season, ends included. The two legs at each station make an angle of at least 20°, where going straight on is 180°.
- It has each pinned station, in its place, with its letter and still pinned, in any order. The 3 ft and the 20° bind those too.
- The stations that the search adds take the first free letters. None stands on Tamarack Road's paving, though the verge and the farm lane are fine.
- "Stay on the parcel", which starts off, keeps those added stations on the parcel, and never binds your own. The boundary line is on the parcel. With no pins, both seasons have a plan at every stop of the range's slider, whether or not it's ticked.
- The search starts over when the pins, the range or that checkbox change, and answers within about five seconds. Borrowing a plan switches to its season.
- If a season has no plan, the page says so and offers the other's. It names any pinned station that's in or within 3 ft of something that blocks in that season, and the thing.

### Undo and saving

- Each change to the stations is one step to undo, be it a whole drag, a typed position, a pin or a relettering. Anything that changes none of them, such as a click, isn't a step.
- Ctrl+Z undoes, and Ctrl+Shift+Z redoes. They leave the settings alone. In a position's field, Ctrl+Z undoes only the text.
- Only Undo brings back a cleared or replaced plan. It's lost on a reload, or when another tab changes the stations, their pins or their letters.
- The stations, their pins and the settings are saved at every change. A plan that was saved without pins opens with none. If the saved plan can't be read, the page opens on the first plan without saying so.

### Other tabs

- Every tab shares one plan. Hearing that another has changed the stations calls off a drag.
- After a missed save, a tab can't always know which station is which. So anything done to a station, including setting down a drag, applies to the one that now stands exactly where the tab showed it, whatever its letter.
- If none stands there, even if it was only moved a foot, the plan doesn't change. The tab catches up, says that another tab has changed the plan, and leaves no station chosen or under the keys.
- Choosing a station with Enter or Space doesn't make a tab catch up, but whatever you then do to it will.

### The map and the field book

- The map has room for up to six notes, and a wide screen says how many more there are. No line strikes through a place name.
- A zoomed map pans, at the same zoom, to show a station or a corner that gets the focus from the keyboard, and a station that's nudged, typed or made by Add. It stays still if that marker's focus ring is already wholly in view, and for a click or a tap. It never pans past its own edge, so a ring right beside that edge can still be cut.
- The field book gives the position of each corner, and of each station in the loop's order. It marks the stations that are off the parcel. Legs that you've sorted by a column stay sorted after a relettering.
- Distances are rounded up to the foot, and thousands have a comma.
- The printout has the whole map, without the screen's zoom or shading.

## The search's limits

"The search found no plan" doesn't mean that there's none, and its count isn't always the least possible.

- It adds stations on a 40 ft grid. Where a pin sees none of the grid, it also tries the farthest place in view, on every third degree. So it can miss a pin that has only a sliver of a view, or that's barely in range of the parcel.
- It adds none within 30 ft of a corner, and none whose clear shot to any corner has under 3 ft to spare, even if another station would take that shot.
- It can overlook a loop that turns widely enough only by another way in. With no pins, it starts from just 16 spots.
- It stops at 26 stations, or after trying 40 million legs for a season. That's a count and not a clock, so a slow device takes longer. On the machine that built this, five pins took 1 to 2 seconds, and giving up took under 3.

## What's proved

`stet prove` proves these for every input, about the rules in site/src/rules and site/src/words. It's only tested that the page applies a rule to the right station and the current plan, and that it draws and writes the answer correctly. No proof says that the code never panics. Any other gap is in italics.

- **Lines.** A line is called clear exactly when it's within the range and touches nothing that blocks in that season. A strike is the first point that touches. A clear line stays clear from its other end, in winter, and at any longer range. *It's only tested that each obstacle is convex, as the proof assumes.*
- **Corners and the loop.** Rule 1 is proved, and the list of unseen corners has just those that aren't covered. A corner's shot is the shortest clear one, or else the shortest of all. The loop is called closed exactly when it has three stations or more and each sees both neighbors. Every leg and shot says truly whether it's clear, too long or blocked, and by what.
- **Clearance.** A line that's said to have 3 ft to spare is at least that far from the outline of everything that blocks in that season. *It's only tested that every such line is accepted.*
- **The settings.** Their controls move no station, even one that's being dragged. This rests on Stet's experimental model of a page. *It's only tested that each sets and saves the value that it shows, and what other tabs then do.*
- **A delay.** Both seasons are judged with the same stations and range. The verdict is "Yes" exactly when the plan works in both, and "No" exactly when it works only in winter. Summer takes just the corners and legs that can be shot in winter alone.
- **The headline.** It begins "Every corner is seen", and the line under it "The loop is closed", exactly when that's so. *The rest of their words are only tested.*
- **Stations.** They have different letters, and stand at least 25 ft apart on open ground. One can be added exactly where there's such a place, while a letter is free, and it joins the loop where it adds the least walking. An unpinned one can be moved to any such place. Adding, moving and removing keep the season, the range, and the others' places and order, and a refused change changes nothing. *Measuring the walk, picking the letter, and sliding a dragged station to ground that's nearby are only tested.*
- **Pins.** Pinning moves no station, and is refused exactly when it would make a sixth pin. Adding, moving, retyping, removing, relettering, clearing and borrowing each keep rule 4, and clearing keeps only the pins. Rule 6 is proved too. *It's only tested that Undo, Redo, a drag and another tab keep rule 4.*
- **Relettering.** It keeps rules 7 and 8 and the settings, and the letters run from A in the loop's direction with no gaps. It's refused, and changes nothing, exactly when a pinned station would get another letter. *Which pins a refusal names is only tested.*
- **A missed save.** The station that's found is the one that stands exactly where the shown one did, and none is found only if none stands there. *What the tab then does is only tested.*
- **Typing.** An accepted position never leaves the station anywhere but at the numbers that were read, and a refused one changes nothing. *Reading the numbers, accepting a good position and giving the right reason are only tested. So is keeping the station in the plan, and the unpinned others in their places.*
- **The field book.** It has a position for each station, in order, and for each corner, which leads exactly to that point. It marks a station as off the parcel or as a control point exactly when that's so. *It's only tested that the parcel is convex, as the proof assumes.*

## What's checked on every call

The page tests these answers as it runs, and it's proved that one which fails is never given. The gaps at the top of the last section apply here too.

- A suggested plan meets rule 5, has your pins and no others, and adds no station on the road. That's checked when it's found, and again when it's borrowed. *Measuring the angles and finding the paving are only tested, and err on the safe side by 0.002° and a tenth of an inch at most. It's also only tested that a plan which fits is accepted.*
- If a note says that a station can go, the plan works without it in the season that's shown, though perhaps not in the other. That station isn't pinned, and one is named whenever an unpinned one can go.
- The place that Add picks is at least 3 ft from every building and hedge.

## What's only tested

`stet test --scripts` runs the tests, some of them in Chromium. They alone cover the following.

- **The drawing.** Every line, strike and unseen corner of generated plans is read back from the map, its insets, the headline and the field book. Other tests check the notes, distances, bearings and place names, and that each obstacle and the road are drawn where the rules have them. The lit ground is right to within 10 ft of a shadow's edge, north to south and east to west.
- **Working the page.** Tests drag, touch, use the keys, undo, save and pan, and run the example above. Rules 9 and 10 are tried on random presses and steps, and the position's fields against a plain model. Touch is only simulated.
- **Other tabs.** Tests try each kind of change after a save that's heard and after one that's missed, and follow the choice and the keys. A missed save is only simulated.
- **The search.** Tests check that it finds the same plans as ever at every stop of the slider, on the parcel or not, and for a sample of pins. They also cover the added stations' letters, what's said when there's no plan, and starting over.
- **Paper and phones.** Tests check that the printout shows the whole map, every station and every shot, and that the field book fits a phone.

Nothing checks colors or opacity, the names' halos, the browser's print dialog, or how a printout breaks into sheets. The search's speed was measured by hand.

## The code

The code is in site/src, and `stet release` builds it into site/dist.

- rules/ has the geometry, the farm and the plan. There search.stet looks for a plan, and fitness.stet says whether one is fit to suggest. words/ turns their findings into sentences. Neither folder has vars or views.
- saves.stet holds the saved plan and catches up with other tabs, and every change goes through it. desk.stet has the plan as it's shown, and what the controls can do to it.
- choice.stet holds the choice, keys.stet moves the focus, and history.stet keeps Undo. drag.stet carries out a drag, while hand.stet holds the station.
- app.stet, map/, panel/ and field_book.stet draw the page. map/pointer.stet follows a press, map/viewport.stet holds the zoom, and panel/position_fields.stet decides what the position's fields show.

The .tests files share helpers.tests, steps.tests and rules/scatter.tests. site/test/background_tab.mjs tests a tab that's really in the background. Some spec functions and models look like copies of the code that they check. Keep them apart, so that one slip can't change both.

The page uses Stet's look, icons, toasts, shortcuts, data_table, zoomable, gestures and undo. It leaves out tooltips, since the notes have to show without a hover, and the shortcuts' palette and help sheet, since there are only two commands.
