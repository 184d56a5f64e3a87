// The tap sheet, which fills the window while a drill is being watched.
import icons { Icon }
import ../drill
import ../record { Record, Time, max_time, tenths_a_second }
import ../session { Session }
import ../words
import ./archive
import ./frame { NotFound }

view SheetScreen(id: Text) at "/sheet/{id}" {
  if archive.sessions.get(id) is some(found) {
    <Sheet id={id} session={found}/>
  } else if not archive.is_loading {
    <NotFound what="assessment"/>
  }
}

view Sheet(id: Text, session: Session) {
  var now = Clock.now()
  live elapsed = session.elapsed(@now)

  task tick {
    run while session.is_running()

    loop {
      @now = Clock.now()
      if @elapsed == max_time { stop() }
      await sleep(100ms)
    }
  }

  fn start() {
    @now = Clock.now()
    archive.change(id, it => it.start(Clock.now()))
  }

  fn stop() { archive.change(id, it => it.stop(Clock.now())) }

  <title>"Tap sheet: {session.drill.name}"</title>
  <main class="sheet">
    <header class="dark">
      <div class="heading">
        <a class="button ghost icon" href="/" aria-label="Assessments">
          <Icon name={icons.arrow_left}/>
        </a>
        <h1>{session.drill.name}</h1>
      </div>
      <Stopwatch elapsed={@elapsed} limit={session.drill.limit}/>
      <div class="controls">
        match session.stopwatch {
          :ready => <button class="go" on.click={start()}>
            <Icon name={icons.play}/>"Start drill"
          </button>
          :running(_) => <button class="halt" on.click={stop()}>
            <Icon name={icons.square}/>"Stop"
          </button>
          :stopped => <button on.click={start()}><Icon name={icons.play}/>"Resume"</button>
        }
      </div>
    </header>
  </main>
}

view Stopwatch(elapsed: Time, limit: drill.Seconds) {
  allowed = limit * tenths_a_second

  <div class="stopwatch" class.over={elapsed > allowed}>
    <p role="timer"><b>{words.tenths(elapsed)}</b>" of {limit} s"</p>
    <div class="gauge" style.width="{min(100.0, F64(elapsed) * 100.0 / F64(allowed))}%"></div>
  </div>
}
