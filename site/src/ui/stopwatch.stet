// The sheet's clock, and its buttons.
import browser
import icons { Icon }
import ../drill { Seconds }
import ../record { Time, tenths_a_second }
import ../session { Stopwatch }
import ../words

pub view Reading(elapsed: Time, limit: Seconds, is_stopped: Bool, on.correct) {
  allowed = limit * tenths_a_second

  <div class="reading" class.over={elapsed > allowed}>
    <p role="timer">
      if is_stopped {
        <button
          class="plain"
          aria-label="Correct the stop at {words.seconds(elapsed)}"
          on.click={on.correct()}
        >
          <Digits elapsed={elapsed} limit={limit}/>
        </button>
      } else {
        <Digits elapsed={elapsed} limit={limit}/>
      }
    </p>
    <div class="gauge" style.width="{min(100.0, F64(elapsed) * 100.0 / F64(allowed))}%"></div>
  </div>
}

view Digits(elapsed: Time, limit: Seconds) {
  <span class="digits"><b>{words.tenths(elapsed)}</b>" of {limit} s"</span>
}

pub view StartStop(stopwatch: Stopwatch, on.start, on.stop) {
  task stay_awake {
    run while stopwatch is :running(_)

    await keep_screen_on()
  }

  // The second half of a double tap would otherwise stop a drill that had only just begun.
  fn press(click: PointerEvent) {
    if click.click_count > 1 { return }
    if stopwatch is :running(_) { on.stop() } else { on.start() }
  }

  <button
    class.go={stopwatch is :ready}
    class.halt={stopwatch is :running(_)}
    on.click={press(event)}
  >
    match stopwatch {
      :ready => { <Icon name={icons.play}/>"Start drill" }
      :running(_) => { <Icon name={icons.square}/>"Stop" }
      :stopped => "Resume"
    }
  </button>
}

unique type Awake { lock: WakeLockSentinel } cleanup let_sleep(lock)

action let_sleep(lock: WakeLockSentinel) {
  overlap if running

  await lock.release() catch _ {}
}

// Stops a tablet from locking while the assessor is watching the crew, where the browser can.
fn keep_screen_on() {
  if not navigator.supports("wakeLock") { return }
  lock = await navigator.wake_lock.request(type: :screen) catch _ { return }
  awake = Awake { lock }
  _ = await awake.lock.next_release()
}
