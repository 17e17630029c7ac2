// The card that introduces the ray that the viewer is riding with.
import ../life/portrait { Portrait }

pub view Card(portrait: Portrait, on.next) {
  most = max(portrait.recent_catch, portrait.expected_alone)

  <aside class="card stack" aria-label="The ray that you're riding with">
    <hgroup>
      <h2>{portrait.name}</h2>
      <p>{portrait.story()}</p>
    </hgroup>
    <Rate label="Catching" rate={portrait.recent_catch} most={most} is_golden={true}/>
    <Rate label="Expects alone" rate={portrait.expected_alone} most={most} is_golden={false}/>
    <div class="row">
      <small class="muted">"{portrait.swallowed.with_commas()} swallowed"</small>
      <button class="small end" on.click={on.next()}>"Next ray"</button>
    </div>
  </aside>
}

view Rate(label: Str, rate: Int, most: Int, is_golden: Bool) {
  <div class="rate" class.golden={is_golden}>
    <span>{label}</span>
    <span class="number">"{rate.with_commas()} a minute"</span>
    <div class="bar" style.width="{rate * 100 / max(most, 1)}%"></div>
  </div>
}
