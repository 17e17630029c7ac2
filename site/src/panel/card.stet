// The card that introduces the ray that the viewer is riding with.
import ../life/portrait { Portrait }

const names: List<Text> = [
  "Ahi", "Alba", "Aru", "Bahari", "Brisa", "Calypso", "Coral", "Delmar", "Dory", "Eddy", "Estela",
  "Faro", "Finn", "Galia", "Halley", "Hina", "Indigo", "Isla", "Juno", "Kai", "Koa", "Lani", "Lumi",
  "Maris", "Moana", "Nalu", "Nerida", "Ola", "Ondine", "Pali", "Perla", "Quill", "Rua", "Sable",
  "Selkie", "Tavi", "Thalia", "Umi", "Vela", "Wren", "Xola", "Yara", "Zale", "Zuri",
]

pub view Card(portrait: Portrait, on.next) {
  most = max(portrait.recent_catch, portrait.expected_alone)

  <aside class="card stack" aria-label="The ray that you're riding with">
    <hgroup>
      <h2>{names[portrait.id % names.size]}</h2>
      <p>{portrait.story()}</p>
    </hgroup>
    <Rate label="Catching" rate={portrait.recent_catch} most={most} is_golden={true}/>
    <Rate label="Expects alone" rate={portrait.expected_alone} most={most} is_golden={false}/>
    <div class="row">
      <small class="muted">"{portrait.swallowed.with_commas()} swallowed"</small>
      <button class="small end" on.click={on.next()}>"Next ray"</button>
    </div>
  </aside>
}

view Rate(label: Str, rate: Int, most: Int, is_golden: Bool) {
  <div class="rate" class.golden={is_golden}>
    <span>{label}</span>
    <span class="number">"{rate.with_commas()} a minute"</span>
    <div class="bar" style.width="{rate * 100 / max(most, 1)}%"></div>
  </div>
}
