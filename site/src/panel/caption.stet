// The title, a hint, and the bay's numbers.
import ../life/census { Census }

pub view Caption(census: Census?, is_paused: Bool) {
  <header>
    <h1>"Manta Ribbons"</h1>
    if is_paused {
      <p>"Paused. Press Play to gather plankton or splash."</p>
    } else {
      <p>"Press and hold to gather plankton. Double-tap to splash."</p>
    }
    if census is some(counts) {
      <p class="muted census">
        <span>{counts.rays.with_noun("ray", "rays")}</span>
        <span>{counts.chains.with_noun("chain", "chains")}</span>
        <span>"longest {counts.longest}"</span>
        <span>"{counts.swallowed.with_commas()} specks swallowed"</span>
      </p>
    }
  </header>
}
