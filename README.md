# Survey Sight Line Planner

A newspaper map of a made-up farm, for finding how few tripod setups will see every boundary corner, with the leaves on the trees or off. It's a web page with no server, written in Stet. Stet's pages are experimental, and this one has been tried only in Chromium.

    stet run --watch    # serves the page, and needs Node 22.15 or later
    stet test --scripts # runs the tests, some of them in Chromium
    stet prove          # proves the claims
    stet release        # writes the site to site/dist

## Using it

- **Drag a station,** or click open ground to add one. The headline names the unseen corners, a red cross marks where a line strikes, and the notes say why.
- **Flip the season,** and set the instrument's range. Two insets show whether the plan survives a delay.
- **Click a station** to light up what it can see, or **a corner** to light up where it can be seen from.
- **Type a station's northing and easting, and pin it** as a control point. The search then builds on the pins.
- **Reletter from the station where the crew parks,** so that the stakes read A, B, C as it walks.
- **Match the search's count** of setups, or borrow its plan. Then print the field book, which says where to set up and lists every shot.

The arrow keys move the focused station 10 ft, or 1 ft with Shift. Delete removes it, Escape calls off a drag, and Ctrl+Z and Ctrl+Shift+Z undo and redo. The plan is saved in the browser.

## The rules

From the brief:

1. A corner is covered exactly when some station has a clear line to it within the range.
2. The loop is closed only when every station can see both its neighbors.
3. Changing the season never moves a station.

From the owner, and these must always hold too:

4. While a station is pinned, nothing moves it, changes its letter or takes it out of the plan.
5. A plan can be borrowed only if it fits the pins, the range and "Stay on the parcel" as they stand. It sees every corner and closes, with 3 ft to spare and no angle under 20°.
6. Pins and "Stay on the parcel" never change which corners a plan covers, or whether its loop is closed.
7. Relettering never moves, adds or removes a station, and each keeps its two neighbors.
8. Relettering never changes which corners are covered, or whether the loop is closed.
9. A click or a tap never moves a station.
10. Delete, the arrow keys, Remove and Move never act on a station that the page showed as neither chosen nor visibly focused.

Also from the owner:

- The range limits the loop's legs.
- A suggested plan sees every corner and closes. Each leg, and the shot that's drawn to each corner, stays at least 3 ft from everything that blocks in the plan's season, ends included. The two legs at each station make an angle of at least 20°, where going straight on is 180°. No station that the search adds stands on Tamarack Road's paving, though the verge and the farm lane are fine.
- The 3 ft, the 20° and the road bind only the search. In the chief's own plan any gap is clear, three stations in a row can close, and a station may stand in the road.
- A plan may have stations off the parcel, and the field book marks them. The boundary line is on the parcel.
- "Stay on the parcel" keeps the stations that the search adds on the parcel, and never binds the chief's own. It starts off, is saved, and is left alone by Undo. With it on and no pins, both seasons have a plan at every stop of the slider.
- A press on a station is a click until it's more than 6 pixels from where it began. A click chooses the station, and isn't a step to undo. Past 6 pixels it's a drag, even if it then comes back nearer.
- The keys go to a station that's clicked, tapped or dragged, by a mouse or a finger. They stay with their station when its letter changes, whatever changes it, and whether or not it's chosen.
- The chosen station's northing and easting can be typed, in whole feet, with or without the comma. Both apply together, as one Undo step. A place where no station may stand, or anything but a whole number, is refused with the reason, and the station stays put.
- Unpin keeps whatever is in those fields. "Unpin it first" then goes, and any other reason stays. Pin keeps a refused position with its reason, and otherwise shows the station's own.
- Up to five stations can be pinned. A pinned one is a triangle, is read out as pinned, and is a "Control point" in the field book. Trying to drag, nudge, retype or remove it says to unpin it first. Clear all keeps it, and no note says that it can go.
- Pinning or unpinning is one Undo step, and counts as changing the stations. Pins are saved, and a plan that was saved before there were pins opens with none.
- A suggested plan has each pinned station, in its place, with its letter and still pinned, in any order. The 3 ft and the 20° bind them too. Added stations take the first free letters.
- The search starts over when the pins, the range or the checkbox change, and answers within about five seconds. If a season has no plan, the page says so and offers the other's. It names any pinned station that's in or within 3 ft of something that blocks in that season, and the thing.
- Reletter makes the chosen station A, and the others B, C and so on, round the loop in its present direction. The field book then starts from it, and it stays chosen. It works on any number of stations, whether or not the loop is closed.
- Relettering is one Undo step, unless it changes nothing. It's saved, and counts as changing the stations. Only the button reletters.
- If relettering would change a pinned station's letter, nothing changes, and the page names each such station. If every pin would keep its letter, it goes ahead.
- If she has sorted the field book's legs by a column, they stay sorted that way after a relettering.
- A tab that missed another's save can't always know which station is which. So anything done to a station there applies to the one that now stands exactly where the tab showed it, whatever its letter. If none stands there, even if it was only moved a foot, the plan doesn't change. The tab catches up, says that another tab has changed the plan, and leaves no station chosen or under the keys.
- Add puts a station at least 3 ft from every building and hedge.
- The map has room for up to six notes, and a wide screen says how many more there are. No line strikes through a place name.
- The field book gives a northing and an easting in whole feet for each station, in the loop's order, and for each corner. Both are 5,000 at corner 1, and north is up the map. Thousands have a comma.
- When a station or a corner gets the focus from the keyboard, or a station is nudged or made by Add, the map pans to show it, at the same zoom. If it's already wholly in view, the map stays still.
- Only Undo brings back a cleared or replaced plan. Undo is lost on a reload, or when another tab changes the stations.

Decided here:

- Buildings and hedges block a line all year, and trees only in summer. Grazing one counts. The pond and the slope of the ground block nothing.
- A loop takes at least three stations, and may cross itself. A new station joins it where it adds the least walking.
- A station can stand among trees, where summer blinds it. It can't stand on a building, a hedge or the pond, or within 25 ft of another. There can be 26, from A to Z.
- One shot is drawn to each corner: the shortest clear one, or else the nearest station's. A line that's both blocked and too long is shown as blocked.
- Distances are shown rounded up to the foot.
- A typed comma has to be in its place, so "48,00" is refused, and so is "4800.0". What was refused stays in the field with the reason, until the station moves, another is chosen or the plan's letters change. A zoomed map pans to a typed position.
- Once she has edited a refused position, it's no longer the one that was refused, so Pin shows the station's own. The fields treat a pin that Undo, Redo or another tab changes just as they do the button's.
- Add's 3 ft binds only the button. A click, a drag or a typed position can put a station closer.
- The same station stays chosen when Undo, Redo or another tab changes its letter. If it has left its place and the letters have changed too, it loses the choice and the keys.
- Hearing that another tab has changed the stations calls off a drag. If the tab missed that save, the drag is set down by the rule for a missed save. Choosing a station with Enter or Space doesn't make a tab catch up, but whatever she then does to it will.
- A right click doesn't give a station the keys. One that has them and isn't chosen always has the focus ring. One that a finger has pressed may have it too.
- Undo brings back stations and their pins, and leaves the season and the range alone. Borrowing a plan switches to its season.
- A marker is wholly in view when its focus ring is. The map never pans past its own edge, so a station right beside that edge can still have its ring cut. A click or a tap doesn't pan the map.
- The printout has the whole map, without the screen's zoom or shading.

## The search's limits

"The search found no plan" doesn't mean that there's none, and its count isn't always the least possible.

- It adds stations on a 40 ft grid. Where a pin sees none of the grid, it also tries the farthest place in view, on every third degree. So it can miss a pin that has only a sliver of a view, or that's barely in range of the parcel.
- It adds none within 30 ft of a corner, and none whose clear shot to any corner has under 3 ft to spare, even if another station would take that shot.
- It can overlook a loop that turns widely enough only by another way in. With no pins, it starts from just 16 spots.
- It stops at 26 stations, or after trying 40 million legs for a season. That's a count and not a clock, so a slow device takes longer. On the machine that built this, five pins took 1 to 2 seconds, and giving up took under 3.

## What's proved

The proofs are about the rules behind the page, whose files are named in brackets. They share three gaps:

- That the pointer, the keys and the buttons apply a rule to the right station and the current plan is only tested.
- What the page draws and writes from a rule's answer is only tested. That includes names, letters, commas and rounding to the foot.
- No proof says that the code never panics.

| What's proved | What else is only tested |
|-|-|
| **Lines** (sight, shape). A line is called clear exactly when it's within the range and touches nothing that blocks in that season. A blocked line's strike is the first point that touches. A clear line is clear from its other end, and one that's clear in summer is clear in winter, and at any longer range. | That each obstacle is convex. One with a dent would block less than its outline. |
| **Corners** (survey). A corner is covered exactly when some station has a clear line to it, and the list of unseen corners has all the others. A corner's shot is the shortest clear one from a station, or else the shortest of all. | |
| **The loop** (survey). It's called closed exactly when it has three stations or more and each sees both neighbors. Each leg runs from a station to the next. Every leg and shot says truly whether it's clear, too long or blocked, and by what. | |
| **Clearance** (clearance). A line that's said to have 3 ft to spare is at least that far from the outline of everything that blocks in that season. | That every line with 3 ft to spare is accepted, even exactly 3 ft. |
| **Positions** (words/entries). The field book has an entry for each station, in order, and for each corner. Its northing and easting, measured from corner 1, lead exactly to that point. A station is marked off the parcel exactly when it's outside the boundary, and as a control point exactly when it's pinned. | That the parcel is convex, as the proof takes it to be. |
| **The season** (plan, app, panel/). Changing the season, the range or "Stay on the parcel" moves no station, even one that's being dragged. This proof also covers the three controls, by Stet's experimental model of a page. | That each control sets the value that it shows, the few lines of desk.stet that save it, and what other tabs then do. |
| **A delay** (seasons, survey, words/summary). Both seasons are judged with the same stations and range. The verdict is "Yes" exactly when the plan works in both, and "No" exactly when it works only in winter. Summer takes just the corners and legs that can be shot in winter and not in summer. | |
| **The headline** (words/summary). It begins "Every corner is seen", and the line under it "The loop is closed", exactly when that's so. | The rest of their words, including the unseen corners' numbers. |
| **Stations** (plan, farm). A plan's stations have different letters, are at least 25 ft apart, and are on open ground. That's all the ground at least 20 ft inside the map and off the buildings, the hedges and the pond. | That a dragged station slides to open ground *nearby*. |
| **Changes** (plan). A station can be added exactly where there's open ground 25 ft from the others, while a letter is free. It joins the loop where it adds the least walking. An unpinned station can be moved to any such place. Adding, moving and removing keep the season, the range, and the other stations' places and order. A change that's refused changes nothing. | Measuring the walk, and which letter a new station gets. |
| **Pins** (plan, survey). A plan has at most five, and pinning is refused exactly when it would make a sixth. Adding, moving, retyping, removing, relettering, clearing and borrowing each keep every pinned station in its place, with its letter and its pin. Clearing keeps no other station. Pinning moves no station. Pins and "Stay on the parcel" never change which corners are covered, or whether the loop is closed. | That Undo, Redo, a drag and another tab don't move a pinned station. |
| **Relettering** (plan, survey). The station that it starts from comes first, as A, and the rest follow in the loop's direction, with no gaps in their letters. No station is moved, added or removed, and each keeps its neighbors. The settings, the covered corners and whether the loop is closed all stay the same. It's refused exactly when a pinned station would get another letter, and then nothing changes. | Which pins a refusal names. |
| **A missed save** (plan). Given the plan that a tab showed and the newest one, the station that's found is the one that stands exactly where the shown one did. None is found only if none stands there. | That everything done to a station goes by that answer, and what the tab does if there's none. Following the choice and the keys. |
| **Typing** (words/typed). An accepted position never leaves the station anywhere but at the numbers that were read. A refused one changes nothing. | Reading the numbers, accepting a good position, and giving the right reason. That the station stays in the plan, and the unpinned others stay put. |

## What's checked on every call

The page tests these answers as it runs, and it's proved that one which fails is never given. The three gaps above apply here too.

- A suggested plan sees every corner and closes, in its season and at the range that it was asked for, with 3 ft to spare on each leg and each corner's shot. It has the chief's pins and no others, and if "Stay on the parcel" is ticked, its other stations are on the parcel.
- It has no angle under 20°, and no added station on the road. Measuring the angles and finding the paving are only tested. Each errs on the safe side, by 0.002° and a tenth of an inch at most.
- All of that is checked again as a plan is borrowed, against the pins, the range and the checkbox as they are then. That a plan which fits is accepted is only tested.
- If a note says that a station can go, the plan works without it in the season that's shown, though perhaps not in the other. That station isn't pinned, and one is named whenever an unpinned one can go.
- The place that Add picks is at least 3 ft from every building and hedge.

## What's only tested

- What the page draws, and that each view is given the current plan. For generated plans, every line, strike and unseen corner is read back from the map and the insets, along with the field book's findings and the headline's numbers.
- That each obstacle is drawn just where it blocks, on the map and the insets, and the road just where the search avoids it.
- The notes, the count of those left off the map, the distances and the bearings.
- Dragging, touch, the keys, Undo, saving, and panning to a marker. That includes rules 9 and 10, which are tried on drawn presses and steps.
- What Pin and Unpin leave in the position's fields, against a plain model.
- That a tab builds on another's save even if it missed it, and that another tab ends a drag or Undo only by changing the stations.
- That the search finds a plan at every stop of the slider, on the parcel or not, and for a sample of pins. With no pins and the checkbox off, all 162 plans are the ones from before there were pins.
- The added stations' letters, what's said when there's no plan, and that the search starts over when it should.
- That the choice and the keys stay with their stations when the letters change. site/test/background_tab.mjs tries that with a tab that's really in the background. A missed save is only simulated, and so is touch.
- That Undo, Redo and Clear all leave "Stay on the parcel" alone. Nothing checks that adding or removing a station does.
- That a plan from before there were pins still opens.
- That the place names are drawn over the lines.
- The lit ground, in both seasons. It's drawn from 720 rays, and is tested to be right to within 10 ft of a shadow's edge, north to south and east to west.
- That the print styles show the map, every station and every shot, with none cut off, however the map is zoomed, and that numbers line up under their headings.
- That the field book fits a phone, with a gap after a leg's feet.

Nothing checks colors or opacity, the names' halos, the browser's print dialog, or how a printout breaks into sheets. The search's speed was measured by hand.

## The code

In site/src, rules/ has the geometry, the farm, the plan and the search, and words/ turns their findings into sentences. Neither has vars or views. desk.stet holds the plan, and hand.stet the station that's being dragged. keys.stet moves the focus between stations. map/, panel/ and field_book.stet draw them, and map/viewport.stet holds the zoom.

The page uses Stet's look, icons, toasts, shortcuts, data_table, zoomable, gestures and undo. It leaves out tooltips, since the notes have to show without a hover, and the shortcuts' palette and help sheet, since there are only two commands.
