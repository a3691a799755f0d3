// The dish's life from end to end, on which the person can choose a time.
import icons { Icon }
import ./hours { Minute }
import ./studio
import ./timing
import ./travel

pub const steering = "On the timeline, arrows go by an hour, and Home and End go to its ends."

// The slider counts minutes, so that it can tell hour 2 from ten minutes past.
pub view Timeline() {
  <div class="timeline">
    <button class="ghost icon small" aria-label="An hour earlier" on.click={go_back()}>
      <Icon name={icons.chevron_left}/>
    </button>
    <div class="track">
      <input
        type="range"
        aria-label="Timeline"
        aria-valuetext={hours.label(timing.goal)}
        min="0"
        max={studio.end}
        value={timing.goal}
        on.input={go_near(value)}
        on.click={go_near(timing.goal)}
        on.keydown={steer(event)}
      />
      <Marks/>
    </div>
    <button class="ghost icon small" aria-label="An hour later" on.click={go_on()}>
      <Icon name={icons.chevron_right}/>
    </button>
  </div>
}

fn go_back() { travel.go_to(hours.before(timing.goal)) }

fn go_on() { travel.go_to(hours.after(timing.goal, studio.end)) }

fn go_near(minute: Minute) { travel.go_to(hours.nearest(minute, studio.end)) }

fn steer(event: KeyEvent) {
  if event.ctrl or event.alt or event.meta { return }
  match event.key {
    "ArrowLeft" | "ArrowDown" => go_back()
    "ArrowRight" | "ArrowUp" => go_on()
    "Home" => travel.go_to(0)
    "End" => travel.go_to(studio.end)
    else => return
  }

  event.prevent_default()
}

// Each salt has a lane of its own, since a design pours several at once.
view Marks() {
  <div class="marks" aria-hidden="true">
    for k, pour in studio.pours key k {
      <span
        class="pour bead-{pour.salt.name}"
        style.left="{percent(pour.minute)}%"
        style.top="{Int(pour.salt) * 4}px"
      ></span>
    }
    for k, move in studio.moves_made key k {
      <span
        class="move"
        style.left="{percent(move.began())}%"
        style.width="{percent(move.ended() - move.began())}%"
      ></span>
    }
  </div>
}

fn percent(minutes: Int) -> F64 { 100.0 * F64(minutes) / F64(max(studio.end, 1)) }
