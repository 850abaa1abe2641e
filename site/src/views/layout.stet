// The frame around every screen.
import icons { Icon }
import router
import widgets/toasts
import ../counter
import ../rules/words
import ../state
import ./dialogs { OpenDialog }

pub view Layout(children: view()) {
  <div class="shell side">
    <header class="dark">
      <a class="brand" href="/"><Icon name={icons.hammer}/>"Lending Desk"</a>
      <nav>
        <NavLink section="" label="Today" icon={icons.clipboard_check}/>
        <NavLink section="tools" label="Tools" icon={icons.wrench}/>
        <NavLink section="members" label="Members" icon={icons.users}/>
        <NavLink section="logbook" label="Logbook" icon={icons.notebook_text}/>
      </nav>
      <div class="row">
        <button class="ghost" disabled={not state.can_undo} on.click={counter.undo()}>
          <Icon name={icons.undo_2}/>"Undo"
        </button>
      </div>
    </header>
    <main class="flow">
      if state.is_practice { <PracticeBar/> }
      children()
    </main>
    <OpenDialog/>
    <toasts.ToastList/>
  </div>
}

view NavLink(section: Str, label: Str, icon: icons.Drawing) {
  <a href="/{section}" aria-current={if (router.segments().first() else "") == section { "page" }}>
    <Icon name={icon}/>
    {label}
  </a>
}

view PracticeBar() {
  <aside class="practice" aria-label="Practice library">
    <p>
      <strong>"Practice library. "</strong>
      if state.days_skipped == 0 {
        "Check in a drill, or skip a day to see a tool pass down the line."
      } else {
        "You're {words.days(state.days_skipped)} ahead of the calendar."
      }
    </p>
    <button class="small" on.click={counter.announce(state.skip_day())}>
      <Icon name={icons.fast_forward}/>"Skip a day"
    </button>
    <button class="small" on.click={switch_library()}>"Open my own library"</button>
  </aside>
}

pub fn switch_library() {
  state.set_practice(not state.is_practice)
  router.push("/")
}
