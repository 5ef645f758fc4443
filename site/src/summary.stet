// How the shutdown is going as a whole.
import locale
import ../../share/forecast { Outlook }
import ./wording

pub view Summary(outlooks: [Outlook], empty_at: Moment, margin: Duration) {
  live late = outlooks.filter(it => it.status.is_late()).map(it => Text(it.job.machine.name))
  live stopped = outlooks.count(it => it.status is :stopped)
  live is_done = @stopped == outlooks.size
  live all_off_at = outlooks.map(it => it.off_at).max() else empty_at
  live spare = empty_at - @all_off_at

  if @is_done {
    <div class="alert success" role="status">"Every server has been reported stopped."</div>
  }
  <dl class="stats">
    <div>
      <dt>"Running late"</dt>
      <dd class.danger={not @late.is_empty()}>"{@late.size}"</dd>
      <dd class.danger={not @late.is_empty()} aria-live="assertive">{first_few(@late)}</dd>
    </div>
    <div><dt>"Unclaimed"</dt><dd>"{outlooks.count(it => it.job.is_unclaimed())}"</dd></div>
    <div><dt>"Stopped"</dt><dd class.success={@is_done}>"{@stopped} of {outlooks.size}"</dd></div>
    <div>
      <dt>
        if @is_done { "All off at" } else { "All off, at best" }
      </dt>
      <dd>{wording.time_of_day(@all_off_at)}</dd>
      if @spare < 0s {
        <dd class="danger">"{wording.minutes(@spare.abs().round_up(1m))} too late"</dd>
      } else {
        <dd class={if @spare < margin { "warning" } else { "success" }}>
          "{wording.minutes(@spare)} of battery to spare"
        </dd>
      }
    </div>
  </dl>
}

fn first_few(names: [Text]) -> Text {
  if names.size <= 2 { locale.list(names) } else { "{names[0]} and {names.size - 1} more" }
}
