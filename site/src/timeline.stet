// A bar for each server, on a shared scale of time, with a line for the present.
import ../../share/battery { Reading }
import ../../share/forecast { Outlook }
import ./wording

pub type Scale { start: Moment, end: Moment, now: Moment, cutoff: Moment }

// Runs from the reading to the battery's end, and stretches to fit any bar that's outside that.
pub fn Scale.new(reading: Reading, cutoff: Moment, outlooks: [Outlook], now: Moment) -> Scale {
  var scale = Scale {
    start: min(reading.read_at, now),
    end: max(reading.empty_at(), now),
    now,
    cutoff,
  }

  for (from, to) in outlooks.filter_map(bar_for) {
    scale.start = min(scale.start, from)
    scale.end = max(scale.end, to)
  }

  scale
}

fn Scale.percent(self, length: Duration) -> F64 {
  F64(length * 1_000 / max(@end - @start, 1s)) / 10.0
}

// The last safe time in which to stop a machine, or once it has started, the time that it will
// take.
fn bar_for(outlook: Outlook) -> (Moment, Moment)? {
  if outlook.status is :stopped { return none }
  if outlook.job.held?.started_at is some(started_at) { return (started_at, outlook.off_at) }
  (outlook.job.deadline.start_by, outlook.job.deadline.stop_by)
}

// The row says all of this in words too.
pub view Track(scale: Scale, outlook: Outlook) {
  <div class="track" aria-hidden="true">
    <div class="margin" style.width="{scale.percent(scale.end - scale.cutoff)}%"></div>
    if bar_for(outlook) is some((from, to)) {
      <div
        class="bar"
        style.left="{scale.percent(from - scale.start)}%"
        style.width="{scale.percent(to - from)}%"
      ></div>
    }
    <div class="elapsed" style.width="{scale.percent(scale.now - scale.start)}%"></div>
  </div>
}

pub view Axis(scale: Scale) {
  <div class="axis">
    <span>{wording.time_of_day(scale.start)}</span>
    <span class="now" style.left="{scale.percent(scale.now - scale.start)}%">"Now"</span>
    <span>{wording.time_of_day(scale.end)}</span>
  </div>
}
