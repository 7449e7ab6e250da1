// The frame around every screen.
import icons { Icon }
import router
import widgets/dialog
import widgets/toasts
import ./parts/damage_warning { DamageWarning }

pub view Layout(children: view()) {
  live section = router.segments().first() else "beams"

  <div class="shell">
    <header>
      <a class="brand" href="/">
        <img src="/icon.svg" alt="" width="28" height="28"/>"Steel Weld Record"
      </a>
      <nav>
        <a href="/" aria-current={if @section == "beams" { "page" }}>
          <Icon name={icons.clipboard_list}/>"Beams"
        </a>
        <a href="/due" aria-current={if @section == "due" { "page" }}>
          <Icon name={icons.calendar_clock}/>"Inspections due"
        </a>
        <a href="/procedures" aria-current={if @section == "procedures" { "page" }}>
          <Icon name={icons.book_open}/>"Procedures"
        </a>
        <a href="/welders" aria-current={if @section == "welders" { "page" }}>
          <Icon name={icons.hard_hat}/>"Welders"
        </a>
      </nav>
    </header>
    <main class="flow">
      <DamageWarning/>
      children()
    </main>
    <dialog.ConfirmDialog/>
    <toasts.ToastList/>
  </div>
}

pub view Missing(what: Str) {
  <title>"Not found"</title>
  <div class="empty">
    <h1>"There's no such {what}"</h1>
    <p>"Records are kept only in the browser that made them."</p>
    <a class="button" href="/">"See all beams"</a>
  </div>
}
