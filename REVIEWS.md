# Reviews

The four bugs below have since been fixed, and so has the click that slips. The owner has settled the other points, which stay as they are. README.md has today's rules.

## 2027-01-08, of commit 1820740

Two bugs, both where relettering meets a second tab. Places are given as northing, then easting. Each case starts from the first plan, in winter at 400 ft.

### Bugs

**1. After another tab reletters, Delete and the arrow keys act on the wrong station.** Seen in Chromium, on the built site.

- Input: Open the page in two tabs. In the first, click C, at (4,735; 5,800). Switch to the second, click E, and press "Reletter from E". Switch back to the first, and press Delete.
- Right answer: The station at (4,735; 5,800), now D, is removed. README.md says that the same station stays chosen when another tab changes its letter. It's the one that she clicked, and the page still rings it, lights its ground and offers "Remove D".
- What it did: It removed the station at (4,895; 5,530), which is now C, and saved that without a word. Nothing on the screen had marked that station. The up arrow, in place of Delete, moves it to (4,905; 5,530). Undo brings it back, if she notices.
- The keys also change station in one tab, though there a focus ring shows it. Reletter from E, click C, press Tab to reach D at (4,735; 5,800), and press Ctrl+Z. The focus is now on the station at (4,460; 5,680).

**2. A tab that missed a relettering and one other change removes the wrong station.** Seen in a page test, with `store(…, is_heard: false)`, as in two_tabs.tests. I couldn't make Chromium itself miss a save: a frozen tab, and one in the back/forward cache, each caught up as it came back.

- Input: Choose B, at (4,895; 5,530). While this tab isn't hearing saves, another moves B 10 ft west and reletters from E. In this tab, press "Remove B".
- Right answer: That station, now C, is removed, or else nothing is. README.md said that a tab which missed a relettering acts on the station that it shows.
- What it did: It removed the station at (4,810; 5,280), which this tab showed as A.
- Likewise, if the other tab removes B and reletters from A, "Remove B" removes the station at (4,735; 5,800), which this tab showed as C. Nothing more should go.

### For the owner to decide

- **One pin can rule out every relettering.** Pin D, and use the winter plan, which reads D, A, B, C, E. Reletter is then refused from all five stations. She can unpin, reletter and pin again, and the control point then has a new letter anyway. This is the question at the top of README.md.
- **Sorted legs stay sorted.** Sort the legs by Feet, and reletter from E. They read B–C, E–A, D–E, C–D, A–B, though the ticket says that they start from the chosen station. README.md calls this deliberate.
- **The search can miss a plan,** as README.md warns. With A pinned at (5,110; 4,890), at 200 ft and staying on the parcel, it finds none in either season. There is one: also pin (5,004; 5,055) and (4,940; 4,990), both on the parcel, and it finds 15 setups in winter and 18 in summer.
- **A saved plan that can't be read is replaced without a word.** With the saved text cut short, the page opens on the first plan. The old text is kept under "plan.unread", but the page never says so.
- **Pin drops a position that's typed but not yet applied.** Choose A, type 4800 and 5300, and press Pin without Move. The control point is at (4,810; 5,280), and the fields go back to that.
- **Ctrl+Z in a position field undoes only the text.** Choose E, type a northing of "4,500", and press Enter and then Ctrl+Z. The field reads 4,475 again, but the station stays at 4,500.

### What I tried, and found right

All of this was in Chromium, on the built site. The answers were worked out by a separate program, from the footprints as they're drawn.

- About 1,500 random steps: add, click, drag, nudge, type, remove, pin, reletter, borrow, clear, Undo, Redo, season, range and reload. After each I compared the field book's stations, legs and corners (but not its bearings), the headline and the loop's verdict, and checked that no pin had moved.
- 292 searches with one to five pins: scattered, clustered or beside walls, at 200 to 1,000 ft, on the parcel or not. All 577 plans had their pins, saw every corner and closed, with 3 ft and 20°. No season lacked a plan unless a pin was within 3 ft of something, and the slowest search took 1.5 seconds. Another 50 pins, in the nooks round the silo, all got plans. I didn't check the road.
- Typed positions with a sign, a leading zero, wide digits or 400 digits, and at the map's edges. Stations on top of corners.
- Reletter and Remove pressed twice, Ctrl+Z after each kind of change, a drag off the window or on a zoomed map, full storage, and moving the slider during a search.
- Pictures of a wide screen, a phone, and the print styles with 26 stations.

## 2027-01-08, a second look, of commit 5582870

Two more bugs, both in a single tab. The code hasn't changed since the review above, so its two are still open. Places and the starting plan are as above. Both bugs were seen in Chromium, on the built site. Touch and phones were emulated, and I had no real device.

### Bugs

**3. After a finger drags a station, Delete and the arrow keys act on another one.** It takes a touch screen with a keyboard, such as a laptop or a tablet.

- Input: Tap Add, which puts F at (4,680; 5,270). With a finger, drag C to (4,735; 5,700). Press Delete.
- Right answer: C is removed, or else nothing is. The page rings C alone, lights its ground and offers "Remove C", and says "Drag a station, or nudge it with the arrow keys". The same steps with a mouse remove C.
- What it did: It removed F, which nothing on the screen marked, and saved that without a word. The up arrow, in place of Delete, moves F to (4,690; 5,270), and C stays put. Undo brings F back, if she notices before a reload.
- Add isn't needed. Tap C, drag A with a finger and press Delete, and C goes.

**4. Unpinning throws away a refused position.** This one is small.

- Input: Choose A, and pin it. Type 4800 and 5300, and press "Move A". The page says "That station is pinned. Unpin it first." Press "Unpin A", and then "Move A".
- Right answer: A moves to (4,800; 5,300). README.md says that what was refused stays in the field "until the station moves, another is chosen or the plan's letters change", and none of those happened.
- What it did: Unpin put the fields back to 4,810 and 5,280, so Move did nothing and said nothing. Pin does the same to a refused "48,00". The review above has a like case for text that was never submitted, which no rule covers.

### For the owner to decide

- **A click that slips moves an unpinned station.** In a 1,440-pixel window, click A while the mouse slips 2 pixels right and 1 down. A goes from (4,810; 5,280) to (4,809; 5,282), and is saved there. On a phone, a tap that slips 4 pixels moves it 13 ft. So choosing a station, to pin it or reletter from it, can spoil a typed position. Only a pinned station is allowed 6 pixels.
- **A pinch that starts near a station drags it.** On a phone, put the first finger down 50 ft from A, at (4,840; 5,320), and spread two fingers. The map doesn't zoom, and A moves 131 ft west.
- **On a phone, Add can scroll the map under her finger.** At 390 by 660 pixels, scroll Add to the middle of the screen, and tap there twice. The first tap adds F and jumps to the top of the page. The second lands on the map, and adds G at (4,634; 5,064).
- **A phone on its side can be filled by the map,** and a swipe on the map doesn't scroll the page. At 844 by 390 pixels, that leaves a 21-pixel margin at each side by which to reach the controls.
- **Clicking the word "Winter" in winter gives summer.** It's one switch, though it looks like two buttons. In high-contrast mode its two halves look the same, so it doesn't show which is on.
- **A landscape printout wastes sheets.** On Letter paper the first plan takes five. The first has only the headline, and the last is blank. Nothing is cut off.
- **The bright ground is wrong at its very edge,** as README.md allows. Click corner 1, and (4,760; 5,140) is lit, though the yew hedge hides it. About 1 lit point in 300 can't see its corner.

### What I tried, and found right

- 900 plans of 1 to 26 stations, in both seasons and at 200 to 1,000 ft, with some stations on corners or against walls. A separate program agreed with every note's words, the count of notes left off, the bearings, the delay's verdict and the insets' tallies. No note overflowed its box or covered a strike.
- 500 searches with one to five pins, many of them on a corner or by the road, run in a test that isn't committed. All 916 plans had their pins, saw every corner and closed, and no added station was on the paving as it's drawn. Winter never needed more setups than summer.
- Stepping the slider 15 to 20 times with five pins, after which the answer came within a second. The search with the site's server stopped. Storage that's blocked, which the page reports.
- Printouts as PDFs: the first plan on A4, 26 stations from a zoomed map on Letter, and both in landscape.
- Chromium's accessibility tree after a relettering, sorting by each sortable column, Ctrl+Z with a capital or a Cyrillic key, dark mode, double clicks, and an arrow key held on a pin.
- Dragging on a scrolled page, and the longest headlines at 14 widths from 320 to 1,920 pixels. Neither shifts the map.
