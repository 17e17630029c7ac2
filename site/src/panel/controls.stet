// The buttons and keys, and what the viewer has chosen with them.
import browser
import icons { Drawing, Icon }
import widgets/shortcuts { Command }
import widgets/tooltips { Tooltips }
import ../address
import ../idle
import ../life/names { Tag }
import ../ride { Ride }
import ./about { About }

pub type Action = ride | pause | full_screen | settings | about

pub var is_paused = Window.matches_media("(prefers-reduced-motion: reduce)")
var journey = Ride()
var can_fill_screen = document.fullscreen_enabled
var listener = shortcuts.Listener()

pub live ridden_tag = @journey.ridden_tag()
live is_riding = @ridden_tag is not none

live commands = [
  Command {
    id: Action.ride,
    label: if @is_riding { "See the whole bay" } else { "Ride with a ray" },
    keys: "r",
  },
  Command { id: Action.pause, label: if @is_paused { "Play" } else { "Pause" }, keys: "p" },
  Command { id: Action.full_screen, label: "Full screen", keys: "f" },
  Command { id: Action.settings, label: "Settings", keys: "s" },
  Command { id: Action.about, label: "About", keys: "?" },
]
  .filter(command => command.id != :full_screen or @can_fill_screen)
  .filter(command => command.id != :settings or not address.is_locked)

// A key that's held down acts once, or its setting would flicker.
pub fn hear(key: KeyEvent) {
  if key.key == "Escape" { idle.close(:settings) }
  if @listener.press(key, @commands) is some(chosen) and not key.repeat { perform(chosen) }
}

pub fn ride_next_ray() { @journey.next() }

pub fn notice_rays(in_bay: [Tag]) { @journey.notice(in_bay) }

fn perform(chosen: Action) {
  match chosen {
    :ride => @journey.toggle()
    :pause => @is_paused = not @is_paused
    :full_screen => toggle_full_screen()
    :settings => if idle.shows_settings { idle.close(:settings) } else { idle.open(:settings) }
    :about => idle.open(:about)
  }
}

action toggle_full_screen() {
  skip if running

  if document.fullscreen_element is not none {
    await document.exit_fullscreen()
  } else {
    await document.document_element.request_fullscreen()
  }
}

fn icon_of(chosen: Action, is_close: Bool, is_still: Bool) -> Drawing {
  match chosen {
    :ride => if is_close { icons.zoom_out } else { icons.zoom_in }
    :pause => if is_still { icons.play } else { icons.pause }
    :full_screen => icons.maximize
    :settings => icons.settings
    :about => icons.info
  }
}

pub view Controls() {
  <nav class="row" aria-label="Controls">
    for command in @commands key command.id {
      <button
        class="ghost icon"
        aria-label={command.label}
        data-tip={command.label}
        data-tip-keys={command.keys.upper_ascii()}
        on.click={perform(command.id)}
      >
        <Icon name={icon_of(command.id, @is_riding, @is_paused)}/>
      </button>
    }
  </nav>
  <Tooltips/>
  if idle.shows_about {
    <About on.touch={idle.touch(:about)} on.close={idle.close(:about)}>
      <shortcuts.Sheet commands={@commands}/>
    </About>
  }
}
