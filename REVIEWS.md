# Reviews

## 2027-01-09, of c57c77b (Longest chain)

I found three bugs, none of them serious, and no breach of SPEC.md's three rules. No chain grew past Longest chain.

### Bugs, worst first

1. **After a click on a button and then a key, the words and buttons never fade.**
   - Input: open `/`, click About, press Escape, move the mouse onto the bay, and leave. Clicking Full screen and then pressing R does it too.
   - Right: README.md says that they "fade when nobody is there, unless the bay is paused". On an untouched page they do.
   - Seen: the title, the hint, the counts and all the buttons stay at full strength over the playing bay, with a bright ring around the button that was clicked. They were still there after 90 seconds of play, and on `/?lock=on` after an hour of the test's clock, with the tab hidden meanwhile. Chromium in real time does the same. They fade again once someone presses on the bay.

2. **A lantern that's held toward a side of the window makes more of a heap than README.md allows.**
   - Input: the usual bay at 800 by 450, with a lantern held for 3 minutes. Look once a second through the last 2. I ran the page's engine without the page, at 35 places.
   - Right: README.md says of any held lantern that on average at most 7 rays are within 3 units of another, and at least 20 are within 35 units of it.
   - Seen: 8.4 were within 3 units of another at (60, 390), 8.0 at (100, 100), 7.8 at (400, 60), and 7.6 at (60, 225) and (400, 390). It's 10.6 at (400, 60) with `chain=12`, and 9.2 at (100, 225) with `chain=4`. At 13 of the 15 places that were 20 pixels from an edge, fewer than 20 rays came, down to 8.1 at (780, 20). The middle is fine.

3. **Changing a setting can panic, or alter the rest of the address.** It takes an unusual address.
   - Input: open `/#a\b`, open Settings, and click Shark or set Pace to 50.
   - Right: the setting changes, and "anything else in the address stays", as README.md says.
   - Seen: the page panics with "a browser's own address has nothing unsafe in it", and shows "Something went wrong." The setting doesn't change.
   - Also, from `/?foo&t=caf%E9`, a change leaves `foo=&t=caf%EF%BF%BD`, which loses the last letter of `t`.

### For the owner to decide

- **Lowering Longest chain can take minutes to show.** TICKET.md says that "a change takes effect at once". README.md says that no chain is cut, as SPEC.md requires. Ten seconds into `/?shark=off`, I lowered it to 4, and the longest chain went from 11 to 4 only after 322 seconds. Six other runs took 89 to 110. The panel doesn't say that it's waiting, as it does for Rays.
- **A low Longest chain doesn't keep a lantern from emptying the rest of the screen,** which is what the ticket complains of. With `chain=4` and a lantern in the middle, 40 of the 44 rays are within 35 units of it, against 41 at the usual value. The ticket's case 2 does ask for at least 20.
- **Lowering Rays can take minutes too.** On `/?rays=12&chain=4&shark=off`, getting down to 10 took 396 seconds. With the shark it took 59.
- **The help never closes by itself,** even with `lock=on`. If a visitor taps About and walks away, it still covers the dimmed bay an hour later. The Settings panel closes after a minute. At 800 by 450 the help also opens scrolled past its heading and first lines.

### What else I tried, and found right

- Half an hour of play with 60 rays at `chain=4`, 8 rays in the tallest bay and 60 in the widest, all in bay 9999.
- Repeated, padded and huge numbers in the address or the panel. A half-typed number followed by Reset, Close, Escape or the minute's timeout. Six seconds of dragging a slider in real time.
- A reload after a change, a lost GPU with the panel open, the panel on a small phone on its side, and 120 random steps.
- Opening the help while a mouse or a finger holds a lantern, and letting go behind it.

It all ran on a software GPU, with simulated pointers.
