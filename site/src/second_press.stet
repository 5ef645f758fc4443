// A press changes the board, so a second one on the same spot may land on a button that the person
// hasn't seen. This keeps it from reporting anything.
import browser
import calls { CallError }

// Two seconds, and the moment that it takes to draw the first press's result.
const guarded_for = 2.1s
const spot_radius = 24.0  // in pixels

// Opening a menu, canceling a question or sending a form is never held up.
const row_buttons = ".job-holder > button:not([aria-haspopup])"

const report_buttons =
  "{row_buttons}, .job-holder [role=menuitem], dialog > .confirm-buttons > :not(:first-child)"

// The keyboard's spot is wherever the page leaves the focus, until the person moves it.
type Spot = pointer(browser.PointerEvent) | keyboard

fn Spot.is_same_as(self, other: Spot) -> Bool {
  match (self, other) {
    (:pointer(a), :pointer(b)) => {
      (across, down) = (a.client_x - b.client_x, a.client_y - b.client_y)
      across * across + down * down <= spot_radius * spot_radius
    }
    (:keyboard, :keyboard) => true
    else => false
  }
}

// `shown_at` is none while its result is still to come.
data Press { number: Int, spot: Spot, shown_at: MonotonicTime? }

var recent: List<Press> = []
var press_count = 0

// Presses are watched while this is drawn.
pub view SecondPressGuard() {
  // A press is timed from when the pointer goes down, though it only acts once that's let go.
  var began: (Spot, MonotonicTime)? = none

  task listen {
    document.on_pointerdown(down => @began = (:pointer(down), Clock.monotonic()), capture: true)
    document.on_click(
      click => if @began.take() is some((spot, at)) { judge(click, spot, at) },
      capture: true,
    )
    document.on_keydown(key => {
      @began = none
      if key.key is "Enter" | " " {
        judge(key, :keyboard, Clock.monotonic())
      } else {
        forget_keys()
      }
    }, capture: true)

    // A screen reader can move the focus without a key. The page never takes it to another report.
    document.on_focusin(move => if move.target_element?.closest(row_buttons) is not none {
      forget_keys()
    })

    await sleep(forever)
  }
}

fn forget_keys() { @recent.retain(press => press.spot is not :keyboard) }

fn judge(event: Event, spot: Spot, at: MonotonicTime) {
  @recent.retain(press => press.shown_at.map(shown_at => at - shown_at <= guarded_for) else true)
  if event.target_element?.closest(report_buttons) is none {
    // Someone who has gone on to open a menu, or to cancel a question, isn't pressing twice.
    @recent.retain(press => press.shown_at is none)
  } else if @recent.any(press => press.spot.is_same_as(spot)) {
    event.prevent_default()
    event.stop_propagation()
    return
  }

  @press_count += 1
  @recent.push(Press { number: @press_count, spot, shown_at: Clock.monotonic() })
}

// Put this around whatever the latest press has to wait for, so that its two seconds only begin
// after that, however slow the link. Leave out any question, or it couldn't be answered.
pub fn guard<T>(work: fn() -> T fails CallError) -> T {
  number = @press_count
  set_shown_at(number, none)
  outcome = await work() catch failure {
    set_shown_at(number, Clock.monotonic())
    fail failure
  }

  set_shown_at(number, Clock.monotonic())
  outcome
}

fn set_shown_at(number: Int, shown_at: MonotonicTime?) {
  for edit press in @recent {
    if press.number == number { press.shown_at = shown_at }
  }
}
