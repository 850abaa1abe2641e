// The frame around every screen.
import browser
import icons { Icon }
import router
import widgets/shortcuts
import widgets/toasts
import widgets/tooltips
import ../counter
import ../rules/words
import ../state
import ./backups
import ./dialogs { OpenDialog }

type Shortcut = find | undo

const keys: List<shortcuts.Command<Shortcut>> = [
  shortcuts.Command { id: Shortcut.find, label: "Find", keys: "/" },
  shortcuts.Command { id: Shortcut.undo, label: "Undo", keys: "mod+z" },
]

pub view Layout(children: view()) {
  var listener = shortcuts.Listener()

  <div
    class="shell side"
    on.mount={ignore_held_enter(element)}
    on.keydown={if @listener.press(event, keys) is some(key) and not event.repeat { run(key) }}
  >
    <header class="dark">
      <a class="brand" href="/"><Icon name={icons.hammer}/>"Lending Desk"</a>
      <nav>
        <NavLink to="/" label="Today" icon={icons.clipboard_check}/>
        <NavLink to="/tools" label="Tools" icon={icons.wrench}/>
        <NavLink to="/members" label="Members" icon={icons.users}/>
        <NavLink to="/logbook" label="Logbook" icon={icons.notebook_text}/>
        <NavLink to="/settings" label="Settings" icon={icons.settings}/>
      </nav>
      <div class="row">
        <button class="ghost" aria-keyshortcuts="/" on.click={run(:find)}>
          <Icon name={icons.search}/>"Find"
        </button>
        <button class="ghost" disabled={not state.can_undo} on.click={run(:undo)}>
          <Icon name={icons.undo_2}/>"Undo"
        </button>
      </div>
    </header>
    <main class="flow">
      if state.is_practice { <PracticeBar/> } else if state.is_damaged { <DamageAlert/> }
      if state.is_date_in_doubt { <DateQuestion/> }
      children()
    </main>
    <OpenDialog/>
    <tooltips.Tooltips/>
    <toasts.ToastList/>
  </div>
}

// An Enter that opens a list would otherwise go on to pick whoever is first in it.
fn ignore_held_enter(frame: HTMLElement) {
  frame.on_keydown(key => {
    if key.repeat and key.key == "Enter" {
      key.prevent_default()
      key.stop_propagation()
    }
  }, capture: true)
}

fn run(shortcut: Shortcut) {
  match shortcut {
    :find => dialogs.open(:finder)
    :undo => counter.undo()
  }
}

view NavLink(to: Href, label: Str, icon: icons.Drawing) {
  live section = "/{router.segments().first() else ""}"

  <a href={to} aria-current={if "{to}" == @section { "page" }}>
    <Icon name={icon}/>
    {label}
  </a>
}

view PracticeBar() {
  <aside class="practice" aria-label="Practice library">
    <p>
      <strong>"Practice library. "</strong>
      if state.days_skipped == 0 {
        "Check in a drill, or skip a day to see a tool pass down the line."
      } else {
        "You're {words.days(state.days_skipped)} ahead of the calendar."
      }
    </p>
    <button class="small" on.click={counter.skip_day()}>
      <Icon name={icons.fast_forward}/>"Skip a day"
    </button>
    <button class="small" on.click={switch_library()}>"Open my own library"</button>
  </aside>
}

view DamageAlert() {
  <p class="alert danger" role="alert">
    <span>
      "Your saved library can't be read, so an empty one is shown. "
      <button class="link" on.click={backups.download_damaged()}>
        "Download the damaged records"
      </button>
      " before you change anything, and then restore a backup in Settings."
    </span>
  </p>
}

// This isn't a dialog, so that a volunteer can still look things up and download a backup.
view DateQuestion() {
  pattern = "%B %-d, %Y"

  <div class="alert warning date-question" role="alert">
    <div class="stack">
      <strong>"Is this device's date right?"</strong>
      <p>
        "It says {words.date(state.device_day, pattern)}, but the last date that this library followed was {words.date(state.followed_day, pattern)}."
      </p>
      <p>
        "Nothing can be changed until you confirm it. If it's wrong, correct the device, and this question will go."
      </p>
      <button on.click={counter.confirm_day(state.device_day)}>"Yes, the date is right"</button>
    </div>
  </div>
}

pub fn switch_library() {
  state.set_practice(not state.is_practice)
  router.push("/")
}
