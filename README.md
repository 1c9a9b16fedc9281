# Survey Sight Line Planner

A newspaper map of a made-up farm, for finding how few tripod setups will see every boundary corner, with the leaves on the trees or off. It's a web page with no server, written in Stet. Stet's pages are experimental, and this one has been tried only in Chromium.

    stet run --watch    # serves the page, and needs Node 22.15 or later
    stet test           # runs the tests, some of them in Chromium
    stet prove          # proves the claims
    stet release        # writes the site to site/dist

## Using it

- **Drag a station,** or click open ground to add one. The headline names the unseen corners, a red cross marks where a line strikes, and the notes say why.
- **Flip the season,** and set the instrument's range. Two insets show whether the plan survives a delay.
- **Click a station** to light up what it can see, or **a corner** to light up where it can be seen from.
- **Match the search's count** of setups, or borrow its plan. Then print the field book, which lists every shot.

The arrow keys move the focused station 10 ft, or 1 ft with Shift. Delete removes it, Escape calls off a drag, and Ctrl+Z and Ctrl+Shift+Z undo and redo. The plan is saved in the browser.

## An open question

The brief gives the range for corners, and doesn't say whether it limits the loop's legs. Here it does, since the same instrument has to measure them.

## The rules

From the brief:

1. A corner is covered exactly when some station has a clear line to it within the range.
2. The loop is closed only when every station can see both its neighbors.
3. Changing the season never moves a station.

Decided here:

- Buildings and hedges block a line all year, and trees only in summer. Grazing one counts. The pond and the slope of the ground block nothing.
- A loop takes at least three stations, and may cross itself. A new station joins it where it adds the least walking.
- A station can stand off the parcel, or among trees, where summer blinds it. It can't stand on a building, a hedge or the pond, or within 25 ft of another. There can be 26, from A to Z.
- One shot is drawn to each corner: the shortest clear one, or else the nearest station's. A line that's both blocked and too long is shown as blocked.
- Distances are shown rounded up to the foot. The map has room for up to six notes.
- Undo brings back stations, and leaves the season and the range alone. Borrowing a plan switches to its season.

## What's proved

The claims are in site/src/rules. They're about calls that return, and don't say that the code never panics.

- A line is called clear exactly when it's within the range and no point of it touches a footprint that blocks in that season. The arithmetic is exact. A blocked line's strike is the first such point.
- The brief's three rules hold of every plan, and the list of unseen corners is exact. A loop of three or more whose stations all see their neighbors is always called closed.
- A clear line is also clear from its other end. One that's clear in summer is clear in winter, and at any longer range.
- A plan's stations have different letters, are at least 25 ft apart, and are on open ground. Which ground is open is only tested.
- A move to open, uncrowded ground succeeds and shifts no other station. A move that's refused changes nothing.

A suggested plan is checked on every call, by those proved rules, to see every corner and close.

## What's only tested

- All that the page says and draws, including the headline's words, the notes, the distances and the bearings.
- Dragging, the keys, Undo and saving, and that each control calls the right rule.
- That the farm's footprints are convex, which they must be to block just where they're drawn.
- That the search finds a plan at every stop of the slider. It tries only part of a 40 ft grid, so its count isn't always the least possible, and its lines may clear a wall by inches.
- The lit ground, which is drawn from 720 rays and can be several feet off at a shadow's edge.

## The code

In site/src, rules/ has the geometry, the farm, the plan and the search, and words/ turns their findings into sentences. Neither has vars or views. desk.stet holds the plan, and map/, panel/ and field_book.stet draw it.

The page uses Stet's look, icons, toasts, shortcuts, data_table, zoomable, gestures and undo. It leaves out tooltips, since the notes have to show without a hover, and the shortcuts' palette and help sheet, since there are only two commands.
