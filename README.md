# Survey Sight Line Planner

A newspaper map of a made-up farm, for finding how few tripod setups will see every boundary corner, with the leaves on the trees or off. It's a web page with no server, written in Stet. Stet's pages are experimental, and this one has been tried only in Chromium.

    stet run --watch    # serves the page, and needs Node 22.15 or later
    stet test           # runs the tests, some of them in Chromium
    stet prove          # proves the claims
    stet release        # writes the site to site/dist

## Using it

- **Drag a station,** or click open ground to add one. The headline names the unseen corners, a red cross marks where a line strikes, and the notes say why.
- **Flip the season,** and set the instrument's range. Two insets show whether the plan survives a delay.
- **Click a station** to light up what it can see, or **a corner** to light up where it can be seen from.
- **Match the search's count** of setups, or borrow its plan. Then print the field book, which lists every shot.

The arrow keys move the focused station 10 ft, or 1 ft with Shift. Delete removes it, Escape calls off a drag, and Ctrl+Z and Ctrl+Shift+Z undo and redo. The plan is saved in the browser.

## Open questions

The brief doesn't settle these.

- **Does the range limit the loop's legs?** Here it does, since the same instrument has to measure them.
- **Should a line need some clearance?** Here any gap will do, so a suggested plan may clear an obstacle by less than two inches. The search could ask for a foot or two, and might then need more setups.
- **Can a loop enclose no ground?** Here three stations in a row are called closed, and the search suggests such a loop for summer at 600 ft.
- **Can a tripod stand in the road, or on a neighbor's land?** Here it can, and most suggested plans have a station off the parcel.
- **Should a replaced plan be kept?** After Clear all or borrowing a plan, only Undo brings the old one back. Undo is lost on a reload, or when another tab changes the stations.
- **Should the field book give each station's coordinates?** Here the crew has the map, and the distances to the corners.

## The rules

From the brief:

1. A corner is covered exactly when some station has a clear line to it within the range.
2. The loop is closed only when every station can see both its neighbors.
3. Changing the season never moves a station.

Decided here:

- Buildings and hedges block a line all year, and trees only in summer. Grazing one counts. The pond and the slope of the ground block nothing.
- A loop takes at least three stations, and may cross itself. A new station joins it where it adds the least walking.
- A station can stand off the parcel, or among trees, where summer blinds it. It can't stand on a building, a hedge or the pond, or within 25 ft of another. There can be 26, from A to Z.
- One shot is drawn to each corner: the shortest clear one, or else the nearest station's. A line that's both blocked and too long is shown as blocked.
- Distances are shown rounded up to the foot. The map has room for up to six notes.
- Undo brings back stations, and leaves the season and the range alone. Borrowing a plan switches to its season.
- The printout has the whole map, without the screen's zoom or shading.

## What's proved

The claims are about calls that return, and don't say that the code never panics. None says what a view draws. The files named here are in site/src or its rules/ folder.

| What's proved | Where the proof stops |
|-|-|
| **Lines** (sight, shape). A line is called clear exactly when it's within the range and no point of it touches a footprint that blocks in that season. The arithmetic is exact. A blocked line's strike is the first such point. A clear line is clear from its other end, and one that's clear in summer is clear in winter, and at any longer range. | A footprint is the ground inside all of its edges. That the farm's are convex, so that this is their whole outline, is tested. |
| **Corners** (survey). Rule 1 holds of every plan, and the list of unseen corners has those and no others. A corner's shot runs to it from a station of the plan, and is the shortest clear one, or else the shortest of all. | Drawing the shot, and rounding its strike and its length to the foot, are tested. |
| **The loop** (survey). It's called closed exactly when it has three stations or more and each sees both neighbors. Each leg runs from a station to the next. Every leg and shot says truly whether it's clear, too long or blocked, and by what. | Drawing the legs, the field book's rows, and the insets' "loop closed" are tested. |
| **The season** (plan, app, panel/controls). Setting the season or the range moves no station. The handlers of the switch and the slider save only plans with the same stations, and leave a dragged station alone. | This rests on Stet's experimental model of a page, and trusts the few lines of `desk.revise` and `desk.supersede` to save the plan that was compared. It doesn't cover what a tab does when another saves. That's tested, and so is that each control sets the value that it shows. |
| **A delay** (seasons, survey, words/summary). The two seasons' surveys have the plan's stations and range. The verdict is "Yes" exactly when the plan works in both, and "No" exactly when it works only in winter. The corners and legs that summer takes are exactly those that could be shot before and can't now. | Naming those corners and legs in words is tested. |
| **The headline** (words/summary). It begins "Every corner is seen", and the line under it "The loop is closed", exactly when that's so. | The rest of their words are tested, including the corners' numbers. |
| **Stations** (plan, farm). A plan's stations have different letters, are at least 25 ft apart, and are on open ground. That's all the ground at least 20 ft inside the map and off the buildings, the hedges and the pond. | That a dragged station slides to open ground *nearby* is tested. |
| **Changes** (plan). Adding succeeds exactly on open, uncrowded ground while a letter is free, and the station joins where it adds the least walking. A move to such ground succeeds. Adding, moving and removing keep the season, the range, and the other stations' places and order. A change that's refused changes nothing. | Walking is counted in the feet that the page shows, whose rounding is tested. So are the choice of letter, and that the pointer, the keys and the buttons call these rules. |

## What's checked on every call

The proved rules above check these two as the page runs:

- A suggested plan sees every corner and closes, in its season and at the range that's set.
- The plan works without a station that a note says can go.

## What's only tested

- What the page draws, and that each view is given the current plan. For generated plans, every line, strike and unseen corner is read back from the map and the insets, along with the field book's findings and the headline's numbers.
- That each obstacle is drawn just where it blocks, on the map and the insets.
- The notes, the distances and the bearings.
- Dragging, touch, the keys, Undo and saving.
- That a tab builds on another's save even if it missed it, and that another tab ends a drag or Undo only by changing the stations.
- That the search finds a plan at every stop of the slider. It tries only part of a 40 ft grid, so its count isn't always the least possible, and its lines may clear a wall by inches.
- The lit ground, in both seasons. It's drawn from 720 rays, and is tested to be right to within 10 ft of a shadow's edge, north to south and east to west.
- That the print styles show the map and every shot, with none cut off, however the map is zoomed.

Nothing checks colors or opacity, the browser's print dialog, or how a printout breaks into sheets.

## The code

In site/src, rules/ has the geometry, the farm, the plan and the search, and words/ turns their findings into sentences. Neither has vars or views. desk.stet holds the plan, and hand.stet the station that's being dragged. map/, panel/ and field_book.stet draw them.

The page uses Stet's look, icons, toasts, shortcuts, data_table, zoomable, gestures and undo. It leaves out tooltips, since the notes have to show without a hover, and the shortcuts' palette and help sheet, since there are only two commands.
