# Reviews

## 2027-01-09, of c57c77b (Longest chain)

I found three bugs, none of them serious, and no breach of SPEC.md's three rules. No chain grew past Longest chain.

### Bugs, worst first

1. **After a click on a button and then a key, the words and buttons never fade.**
   - Input: open `/`, click About, press Escape, move the mouse onto the bay, and leave. Clicking Full screen and then pressing R does it too.
   - Right: README.md says that they "fade when nobody is there, unless the bay is paused". On an untouched page they do.
   - Seen: the title, the hint, the counts and all the buttons stay at full strength over the playing bay, with a bright ring around the button that was clicked. They were still there after 90 seconds of play, and on `/?lock=on` after an hour of the test's clock, with the tab hidden meanwhile. Chromium in real time does the same. They fade again once someone presses on the bay.

2. **A lantern that's held toward a side of the window makes more of a heap than README.md allows.**
   - Input: the usual bay at 800 by 450, with a lantern held for 3 minutes. Look once a second through the last 2. I ran the page's engine without the page, at 35 places.
   - Right: README.md says of any held lantern that on average at most 7 rays are within 3 units of another, and at least 20 are within 35 units of it.
   - Seen: 8.4 were within 3 units of another at (60, 390), 8.0 at (100, 100), 7.8 at (400, 60), and 7.6 at (60, 225) and (400, 390). It's 10.6 at (400, 60) with `chain=12`, and 9.2 at (100, 225) with `chain=4`. At 13 of the 15 places that were 20 pixels from an edge, fewer than 20 rays came, down to 8.1 at (780, 20). The middle is fine.

3. **Changing a setting can panic, or alter the rest of the address.** It takes an unusual address.
   - Input: open `/#a\b`, open Settings, and click Shark or set Pace to 50.
   - Right: the setting changes, and "anything else in the address stays", as README.md says.
   - Seen: the page panics with "a browser's own address has nothing unsafe in it", and shows "Something went wrong." The setting doesn't change.
   - Also, from `/?foo&t=caf%E9`, a change leaves `foo=&t=caf%EF%BF%BD`, which loses the last letter of `t`.

### For the owner to decide

- **Lowering Longest chain can take minutes to show.** TICKET.md says that "a change takes effect at once". README.md says that no chain is cut, as SPEC.md requires. Ten seconds into `/?shark=off`, I lowered it to 4, and the longest chain went from 11 to 4 only after 322 seconds. Six other runs took 89 to 110. The panel doesn't say that it's waiting, as it does for Rays.
- **A low Longest chain doesn't keep a lantern from emptying the rest of the screen,** which is what the ticket complains of. With `chain=4` and a lantern in the middle, 40 of the 44 rays are within 35 units of it, against 41 at the usual value. The ticket's case 2 does ask for at least 20.
- **Lowering Rays can take minutes too.** On `/?rays=12&chain=4&shark=off`, getting down to 10 took 396 seconds. With the shark it took 59.
- **The help never closes by itself,** even with `lock=on`. If a visitor taps About and walks away, it still covers the dimmed bay an hour later. The Settings panel closes after a minute. At 800 by 450 the help also opens scrolled past its heading and first lines.

### What else I tried, and found right

- Half an hour of play with 60 rays at `chain=4`, 8 rays in the tallest bay and 60 in the widest, all in bay 9999.
- Repeated, padded and huge numbers in the address or the panel. A half-typed number followed by Reset, Close, Escape or the minute's timeout. Six seconds of dragging a slider in real time.
- A reload after a change, a lost GPU with the panel open, the panel on a small phone on its side, and 120 random steps.
- Opening the help while a mouse or a finger holds a lantern, and letting go behind it.

It all ran on a software GPU, with simulated pointers.

## 2027-01-09, of 62b627d (a second look)

The code is the same as in the review above, so its three bugs stand. I looked at touch screens, several visitors at once, riding, and hours of play. I found five more bugs, and no breach of SPEC.md's three rules. Places are in pixels, in a window of 800 by 450 unless another is given.

### Bugs, worst first

1. **A lantern that's held in a corner stops the blooms and wheels in the whole bay.** Bug 2 above counted only the rays near a lantern. This is what happens everywhere else.
   - Input: open `/`, and hold a finger at (10, 10) for 3 minutes or more, as something leaning on a touch wall would.
   - Right: SPEC.md says that "chains curl into wheels wherever the plankton is thick", and README.md that a lantern "gathers plankton, and the chains come to circle it". An untouched bay has about 5 wheels, and one with a lantern in the middle has about 3.
   - Seen: the pictures at 3 and 6 minutes have no wheel. By 6 there's no bloom either, and short chains wander over dim water. In the engine without the page, a third or more of all the plankton is heaped by the lantern, where the rays leave it alone. There were 0.0 wheels on average from the fourth minute to the twentieth, and the rays ate about 8,000 specks a minute, where they usually eat 21,000. It's nearly as bad at (400, 5) and (780, 20), with 0.0 to 0.6 wheels. The wheels come back one to three minutes after it's let go.

2. **On a phone on its side, a ride's card can cover every button, and then the ride can't be ended.**
   - Input: open `/` on a touch screen of 780 by 280, which is about what a phone's browser leaves below its bars. Tap "Ride with a ray", and then tap the same place to end the ride.
   - Right: README.md says of R, P, F, S and ? that "each has a button too", and a phone has no keys.
   - Seen: the card lies over all five buttons, and has none of its own to close it. Taps on "See the whole bay", Pause and Full screen do nothing, and taps on Settings and About go to "Next ray". The visitor has to turn the phone or reload. Only a sliver of the buttons is left at 844 by 290, and a third at 780 by 304. They're clear at 844 by 340.

3. **One visitor's tap cancels another's double-tap.**
   - Input: tap at (200, 150) twice, 0.2 seconds apart. Between the two, tap at (700, 150) with another finger.
   - Right: README.md says "double-tap… to splash the water", and that "a double-tap leaves" no lantern. That's what happens if the far tap is left out. The page is for a wall, where "each finger has its own" lantern.
   - Seen: there's no splash, and a bright lantern burns at (200, 150).

4. **A button's tooltip never fades.** Unlike bug 1 above, this takes no click or key.
   - Input: open `/`, rest the mouse on the Settings button, and leave. Full screen does it too.
   - Right: "The words and buttons fade when nobody is there."
   - Seen: the caption and buttons fade, but a white "Settings S" label was still alone over the bay 90 seconds later.

5. **On a wide wall, a double-tap can both splash and leave a lantern.** It takes a loose double-tap.
   - Input: at 1600 by 450, tap at (200, 150), and 0.2 seconds later at (256, 150).
   - Right: "a double-tap leaves none". Or else these are two taps, which don't splash.
   - Seen: there's a splash, and the first tap's lantern burns on inside its ring.

### For the owner to decide

- **Faded buttons can still be pressed, and a pause never ends by itself.** Leave `/?lock=on` alone for 20 seconds, so that no button shows, and touch what looks like open water at (651, 403). That's Pause, so the wall freezes, and no lantern is lit. It was still paused after an hour of the test's clock, with the tab hidden meanwhile.
- **On a small phone the card often hides the ray that it's about.** Over a ride of 5 minutes, the ray's middle was behind the card 63% of the time at 568 by 320, 25% at 320 by 568, and 15% at 390 by 664. I worked these out from the engine, the camera and the card's measured box.
- **A double-tap has to be very exact on an upright phone.** At 390 by 844, two taps that are 17 pixels apart sideways (about 3 mm) light two lanterns and don't splash. Two that are 30 apart up and down count as a double-tap.
- **A mouse press that begins on a button carries a faint lantern** if it's dragged onto the bay, though README.md says that such a press "isn't on the bay".

### What else I tried, and found right

- In the engine without the page:
  - Four hours of the usual bay, and an hour of 8 rays with no shark. Neither ran down.
  - A lantern in the middle of bays 1 to 16, of seven other shapes of window, and at seven values of Longest chain, and one that was held for half an hour. All met README.md's numbers.
  - Half an hour of random resizes, splashes, lanterns and changes to Rays and Longest chain. At each step I checked who left a chain, who followed whom and each chain's length, and once a second that the specks added up.
  - The gaps that README.md names. A follower was never more than 20 units behind for over 16 seconds, and no ray was past the shore for over 3.
- In Chromium in real time: windows from 1 by 1 to 11,520 by 2,160, leaving a paused page and coming Back, Caps Lock, P with Ctrl or Alt, and double-clicks and drags beside the card, even with its text selected.
- P and S with the focus on a slider, the Shark switch and Reset.

It all ran on a software GPU, with simulated pointers and screens.
