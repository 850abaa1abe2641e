// The frame around every screen.
import icons { Icon }
import router
import widgets/toasts
import ./dialogs { OpenDialog }

pub view Layout(children: view()) {
  <div class="shell side">
    <header class="dark">
      <a class="brand" href="/"><Icon name={icons.hammer}/>"Lending Desk"</a>
      <nav>
        <NavLink section="tools" label="Tools" icon={icons.wrench}/>
      </nav>
    </header>
    <main class="flow">children()</main>
    <OpenDialog/>
    <toasts.ToastList/>
  </div>
}

view NavLink(section: Str, label: Str, icon: icons.Drawing) {
  <a href="/{section}" aria-current={if (router.segments().first() else "") == section { "page" }}>
    <Icon name={icon}/>
    {label}
  </a>
}
