// A few words on what the viewer is looking at.
import widgets/dialog { Dialog }

// `children` lists the keys.
pub view About(on.touch, on.close, children: view()) {
  <Dialog
    aria-label="About Manta Ribbons"
    on.close={on.close()}
    on.pointerdown={on.touch()}
    on.keydown={on.touch()}
    on.wheel={on.touch()}
    on.scroll={on.touch()}
  >
    // Otherwise the button would get the focus, and the help would open scrolled down to it.
    <h2 tabindex="-1" autofocus>"Why mantas queue"</h2>
    <p>
      "Most plankton can dodge a manta's mouth, but the effort leaves it too tired to dodge again. "
      "Those are the golden specks, and they're an easy meal for the next ray in line."
    </p>
    <p>
      "Each ray in a chain leaves less for the one behind. When the last is catching less than it "
      "would alone, it peels away. Where the plankton is thick, a chain curls into a wheel."
    </p>
    <p>
      "Press to light a lantern, which gathers plankton, and drag to carry it. "
      "Double-tap or right-click to splash the water and startle the rays. "
      "A passing shark startles them too."
    </p>
    children()
    <footer><button class="primary" on.click={on.close()}>"Back to the bay"</button></footer>
  </Dialog>
}
