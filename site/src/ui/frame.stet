import icons { Icon }
import router
import widgets/dialog
import widgets/toasts

pub view Frame(children: view()) {
  live is_in_drills = router.segments().first() == "drills"

  <div class="shell">
    <header>
      <a class="brand" href="/"><Icon name={icons.plane}/>"Cabin Drill Assessor"</a>
      <nav>
        <a href="/" aria-current={if not @is_in_drills { "page" }}>
          <Icon name={icons.clipboard_check}/>"Assessments"
        </a>
        <a href="/drills" aria-current={if @is_in_drills { "page" }}>
          <Icon name={icons.list_checks}/>"Drills"
        </a>
      </nav>
    </header>
    children()
    <dialog.ConfirmDialog/>
    <toasts.ToastList/>
  </div>
}

pub view NotFound(what: Str) {
  <title>"Not found"</title>
  <main class="flow narrow">
    <div class="empty">
      <h1>"There's no such {what}"</h1>
      <p>"Assessments and drills are kept only in the browser where they were made."</p>
      <a class="button" href="/">"Go to the assessments"</a>
    </div>
  </main>
}
