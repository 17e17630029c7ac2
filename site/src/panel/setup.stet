// The Settings panel. It isn't modal, so the bay can be watched and touched while it's open.
import icons { Icon }
import ../address
import ../settings { Setting }

pub view Setup(is_waiting: Bool, on.touch, on.close) {
  <section
    class="card stack setup"
    aria-label="Settings panel"
    tabindex="-1"
    autofocus
    on.pointerdown={on.touch()}
    on.keydown={on.touch()}
    on.input={on.touch()}
    on.click={on.touch()}
  >
    <div class="row">
      <h2>"Settings"</h2>
      <button class="small end" on.click={address.reset()}>"Reset"</button>
      <button class="small ghost icon" aria-label="Close" on.click={on.close()}>
        <Icon name={icons.x}/>
      </button>
    </div>
    <Dial setting={:rays}/>
    <Dial setting={:chain}/>
    <Dial setting={:pace}/>
    <Dial setting={:light}/>
    <div class="setting">
      <label for="shark">{Setting.shark.label}</label>
      <input
        id="shark"
        type="checkbox"
        role="switch"
        checked={address.chosen.has_shark}
        on.change={address.change(:shark, if checked { "on" } else { "off" })}
      />
    </div>
    <div class="setting">
      <label for="bay">{Setting.bay.label}</label>
      <small class="muted">"Picks the seed for the next opening."</small>
      <Number setting={:bay}/>
    </div>
    // This comes last, so that no slider moves from under a finger when it appears.
    <small role="status">
      if is_waiting { "Waiting for a ray to peel away." }
    </small>
  </section>
}

view Dial(setting: Setting) {
  <div class="setting">
    <label for={setting.name}>{setting.label}</label>
    <input
      type="range"
      aria-label="{setting.label} slider"
      min={setting.least}
      max={setting.most}
      value={address.chosen.text_of(setting)}
      on.input={address.change(setting, value)}
    />
    <Number setting={setting}/>
    <span class="muted">{setting.unit}</span>
  </div>
}

// It waits until the number is finished, or "100" would send rays diving on its way through "10".
view Number(setting: Setting) {
  <input
    id={setting.name}
    aria-label={setting.label}
    inputmode="numeric"
    autocomplete="off"
    value={address.chosen.text_of(setting)}
    on.change={address.change(setting, value.trim())}
  />
}
