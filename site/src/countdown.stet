// The time that's left, and the reading that it comes from.
import icons { Icon }
import ../../share/battery { Reading }
import ../../src/board
import ./clock
import ./wording

// The display's estimate drifts as the battery drains and servers stop.
const fresh_for = 10m
const critical_below = 5m

// `children` goes beside the words about the reading.
pub view Countdown(reading: Reading, reader: Str, children: view()) {
  live age = clock.now - reading.read_at
  live left = reading.time_left(clock.now)
  live percent = if reading.minutes == 0 { 0 } else { @left * 100 / (1m * reading.minutes) }

  <title>"{wording.minutes(@left)} of battery left"</title>
  <div class="countdown" class.critical={@left < critical_below}>
    <h1><Icon name={icons.zap_off}/>"The power is out"</h1>
    <p class="figure">
      <span role="timer">{wording.countdown(@left)}</span>
      <span class="unit">"minutes of battery left"</span>
    </p>
    <div class="gauge" role="img" aria-label="{@percent}% of the last reading is left">
      <div style.width="{@percent}%"></div>
    </div>
    <div class="row">
      <p class="source">
        <strong>
          if @left > 0s { "Runs out at " } else { "Was due to run out at " }
          "{wording.time_of_day(reading.empty_at())}. "
        </strong>
        "Read as {reading.minutes} min at {wording.time_of_day(reading.read_at)}, from {reader}."
      </p>
      children()
    </div>
    if @age >= fresh_for {
      <p class="stale">"That reading is {wording.minutes(@age)} old. It's time for a fresh one."</p>
    }
  </div>
}

// Keeps an outage in view on the other screens.
pub view OutageBanner() {
  live current = Server.board.current()

  if @current?.outage is some(outage) {
    <a class="banner" href="/">
      <Icon name={icons.zap_off}/>
      "The power is out, with {wording.exact(outage.reading.time_left(clock.now))} of battery left."
    </a>
  }
}
