// A press changes the board, so a second one on the same spot may land on a button that the person
// hasn't seen. This keeps it from reporting anything.
//
// Any press can be the first of two, and its spot is guarded until two seconds after its result is
// shown. Only the buttons that are drawn by this file are ever held up as the second. So opening a
// menu, canceling a question or sending a form always works at once.
import browser
import calls { CallError }
import widgets/dialog
import widgets/menus { MenuItem }

// ## The buttons that are held up

pub data Question { title: Text, detail: Text, accept: Text, is_destructive: Bool = false }

// Claims, releases or reports on a server. `on.report` is given `about` as it was at the press,
// however long any question then stays open.
pub view ReportButton<T: Copy + Owned>(
  about: T,
  question: Question? = none,
  on.report: T,
  children: view(),
  ...button,
) {
  fn press(pressed_on: T) {
    await ask_and_send(question, () => await on.report(pressed_on))
  }

  <button data-report="button" on.click={await press(about)} ...>children()</button>
}

// The same, in a menu.
pub view ReportItem<T: Copy + Owned>(
  about: T,
  question: Question? = none,
  on.report: T,
  children: view(),
) {
  fn press(pressed_on: T) {
    await ask_and_send(question, () => await on.report(pressed_on))
  }

  <MenuItem data-report="item" on.click={await press(about)}>children()</MenuItem>
}

// Any answer but Cancel, in a dialog of our own.
pub view AnswerButton(children: view(), ...button) {
  <button type="button" data-report="answer" ...>children()</button>
}

// Shows what `dialog.confirm` asks. We can't mark its "yes", so that goes by Stet's classes for it.
pub view Questions() { <div data-questions=""><dialog.ConfirmDialog/></div> }

const held_up = "[data-report], [data-questions] :is(.primary, .danger)"

// ## When a press's result is shown

// Does nothing if the question is declined.
pub fn ask_and_send(question: Question?, send: fn() fails CallError) {
  if question is some(Question { title, detail, accept, is_destructive })
      and not await dialog.confirm(
        title,
        detail: detail,
        accept: accept,
        is_destructive: is_destructive,
      ) {
    return
  }

  await time_from_result(() => await send())
}

// Has the latest press's two seconds begin once `work` is done, however slow the link. This holds
// nothing up itself. Leave any question out of `work`, or it couldn't be answered on that spot.
pub fn time_from_result<T>(work: fn() -> T fails CallError) -> T {
  number = @press_count
  set_shown_at(number, none)
  outcome = await work() catch failure {
    set_shown_at(number, Clock.monotonic())
    fail failure
  }

  set_shown_at(number, Clock.monotonic())
  outcome
}

fn set_shown_at(number: Int, shown_at: MonotonicTime?) {
  for edit press in @recent {
    if press.number == number { press.shown_at = shown_at }
  }
}

// ## Telling a second press

// Two seconds, and the moment that it takes to draw the first press's result.
const guarded_for = 2.1s
const spot_radius = 24.0  // in pixels

// The keyboard's spot is wherever the page leaves the focus, until the person moves it.
type Spot = pointer(browser.PointerEvent) | keyboard

fn Spot.is_same_as(self, other: Spot) -> Bool {
  match (self, other) {
    (:pointer(a), :pointer(b)) => {
      (across, down) = (a.client_x - b.client_x, a.client_y - b.client_y)
      across * across + down * down <= spot_radius * spot_radius
    }
    (:keyboard, :keyboard) => true
    else => false
  }
}

// `shown_at` is none while its result is still to come.
data Press { number: Int, spot: Spot, shown_at: MonotonicTime? }

var recent: List<Press> = []
var press_count = 0

// Presses are watched while this is drawn.
pub view SecondPressGuard() {
  // A press is timed from when the pointer goes down, though it only acts once that's let go.
  var began: (Spot, MonotonicTime)? = none

  task listen {
    document.on_pointerdown(down => @began = (:pointer(down), Clock.monotonic()), capture: true)
    document.on_click(
      click => if @began.take() is some((spot, at)) { judge(click, spot, at) },
      capture: true,
    )
    document.on_keydown(key => {
      @began = none
      if key.key is "Enter" | " " {
        judge(key, :keyboard, Clock.monotonic())
      } else {
        forget_keys()
      }
    }, capture: true)

    // A screen reader can move the focus without a key. The page may take it into a menu or a
    // question, but never to a ReportButton.
    document.on_focusin(
      move => if move.target_element?.closest("[data-report=button]") is not none { forget_keys() }
    )

    await sleep(forever)
  }
}

fn forget_keys() { @recent.retain(press => press.spot is not :keyboard) }

fn judge(event: Event, spot: Spot, at: MonotonicTime) {
  @recent.retain(press => press.shown_at.map(shown_at => at - shown_at <= guarded_for) else true)
  if event.target_element?.closest(held_up) is none {
    // Someone who has gone on to open a menu, or to cancel a question, isn't pressing twice.
    @recent.retain(press => press.shown_at is none)
  } else if @recent.any(press => press.spot.is_same_as(spot)) {
    event.prevent_default()
    event.stop_propagation()
    return
  }

  @press_count += 1
  @recent.push(Press { number: @press_count, spot, shown_at: Clock.monotonic() })
}
