# Reviews

## 2027-01-08, of commit 1820740

Two bugs, both where relettering meets a second tab. Places are given as northing, then easting. Each case starts from the first plan, in winter at 400 ft.

### Bugs

**1. After another tab reletters, Delete and the arrow keys act on the wrong station.** Seen in Chromium, on the built site.

- Input: Open the page in two tabs. In the first, click C, at (4,735; 5,800). Switch to the second, click E, and press "Reletter from E". Switch back to the first, and press Delete.
- Right answer: The station at (4,735; 5,800), now D, is removed. README.md says that the same station stays chosen when another tab changes its letter. It's the one that she clicked, and the page still rings it, lights its ground and offers "Remove D".
- What it did: It removed the station at (4,895; 5,530), which is now C, and saved that without a word. Nothing on the screen had marked that station. The up arrow, in place of Delete, moves it to (4,905; 5,530). Undo brings it back, if she notices.
- The keys also change station in one tab, though there a focus ring shows it. Reletter from E, click C, press Tab to reach D at (4,735; 5,800), and press Ctrl+Z. The focus is now on the station at (4,460; 5,680).

**2. A tab that missed a relettering and one other change removes the wrong station.** Seen in a page test, with `store(…, is_heard: false)`, as in two_tabs.tests. I couldn't make Chromium itself miss a save: a frozen tab, and one in the back/forward cache, each caught up as it came back.

- Input: Choose B, at (4,895; 5,530). While this tab isn't hearing saves, another moves B 10 ft west and reletters from E. In this tab, press "Remove B".
- Right answer: That station, now C, is removed, or else nothing is. README.md said that a tab which missed a relettering acts on the station that it shows.
- What it did: It removed the station at (4,810; 5,280), which this tab showed as A.
- Likewise, if the other tab removes B and reletters from A, "Remove B" removes the station at (4,735; 5,800), which this tab showed as C. Nothing more should go.

### For the owner to decide

- **One pin can rule out every relettering.** Pin D, and use the winter plan, which reads D, A, B, C, E. Reletter is then refused from all five stations. She can unpin, reletter and pin again, and the control point then has a new letter anyway. This is the question at the top of README.md.
- **Sorted legs stay sorted.** Sort the legs by Feet, and reletter from E. They read B–C, E–A, D–E, C–D, A–B, though the ticket says that they start from the chosen station. README.md calls this deliberate.
- **The search can miss a plan,** as README.md warns. With A pinned at (5,110; 4,890), at 200 ft and staying on the parcel, it finds none in either season. There is one: also pin (5,004; 5,055) and (4,940; 4,990), both on the parcel, and it finds 15 setups in winter and 18 in summer.
- **A saved plan that can't be read is replaced without a word.** With the saved text cut short, the page opens on the first plan. The old text is kept under "plan.unread", but the page never says so.
- **Pin drops a position that's typed but not yet applied.** Choose A, type 4800 and 5300, and press Pin without Move. The control point is at (4,810; 5,280), and the fields go back to that.
- **Ctrl+Z in a position field undoes only the text.** Choose E, type a northing of "4,500", and press Enter and then Ctrl+Z. The field reads 4,475 again, but the station stays at 4,500.

### What I tried, and found right

All of this was in Chromium, on the built site. The answers were worked out by a separate program, from the footprints as they're drawn.

- About 1,500 random steps: add, click, drag, nudge, type, remove, pin, reletter, borrow, clear, Undo, Redo, season, range and reload. After each I compared the field book's stations, legs and corners (but not its bearings), the headline and the loop's verdict, and checked that no pin had moved.
- 292 searches with one to five pins: scattered, clustered or beside walls, at 200 to 1,000 ft, on the parcel or not. All 577 plans had their pins, saw every corner and closed, with 3 ft and 20°. No season lacked a plan unless a pin was within 3 ft of something, and the slowest search took 1.5 seconds. Another 50 pins, in the nooks round the silo, all got plans. I didn't check the road.
- Typed positions with a sign, a leading zero, wide digits or 400 digits, and at the map's edges. Stations on top of corners.
- Reletter and Remove pressed twice, Ctrl+Z after each kind of change, a drag off the window or on a zoomed map, full storage, and moving the slider during a search.
- Pictures of a wide screen, a phone, and the print styles with 26 stations.
