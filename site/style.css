@import "stet/look";

/* Hi-vis amber on warm grays. Red is kept for what's late. */
@palette { color: #d97706; gray: warm; buttons: ink }

.account { display: flex; gap: .5rem; align-items: center; color: inherit; text-decoration: none }
td a.link { text-decoration: underline; font-weight: 500 }
.tight { --gap: .375rem }
.short { flex: none; width: 8rem }
.people > li { gap: .75rem }
form.card { align-content: start }
.machine-form { max-width: 36rem }

.sign-in { width: 100%; max-width: 26rem; margin: 8vh auto 0 }
.sign-in hgroup svg { width: 3rem; height: 3rem; color: var(--primary-text) }
.signed-out { visibility: hidden }
.sign-in-again { width: 28rem; border: 0; background: none; box-shadow: none }
.sign-in-again .sign-in { margin-top: 1rem }
.sign-in-again::backdrop { background: var(--background) }

/* The board's list of servers, whose headings and rows are drawn by different files. */
.jobs { padding: 0; list-style: none }
.job, .job-headings {
  display: grid; gap: .5rem 1rem; align-items: center;
  grid-template-columns: minmax(9rem, 1fr) 6.5rem 8rem minmax(8rem, 1.2fr) 14.5rem;
  margin: 0; padding: .625rem .75rem;
  border-bottom: 1px solid var(--border); border-left: 4px solid var(--job-color, transparent);
}
.job-headings { font-size: .75rem; color: var(--muted-foreground) }
.job-headings > :last-child { text-align: end }
.job-idle { --job-color: light-dark(#a8a29e, #78716c) }
.job-active { --job-color: #3b82f6 }
.job-warning { --job-color: #f59e0b }
.job-danger { --job-color: #ef4444; background: #ef444412 }
.job-success { --job-color: #22c55e }
.badge.active { background: #3b82f622; color: light-dark(#1d4ed8, #93c5fd) }
.job .badge.danger { background: #dc2626; color: white }
.job h3 { margin: 0; font-size: 1rem; overflow-wrap: anywhere }
.job small { display: block; margin: 0; color: var(--muted-foreground) }
.job-success :is(h3, strong) { color: var(--muted-foreground); font-weight: 500 }
.job-time { font-variant-numeric: tabular-nums }
.job-danger .job-time > * { color: var(--destructive) }
.job-holder { display: flex; gap: .375rem; align-items: center; justify-content: end }
.job-instructions {
  grid-column: 1 / -1; max-width: none;
  padding: .5rem .75rem; border-radius: var(--radius); background: var(--muted);
  font: .8125rem/1.5 ui-monospace, monospace; white-space: pre-wrap; overflow-wrap: anywhere;
}
.starts > li { grid-template-columns: minmax(9rem, 1fr) 6.5rem 6.5rem 14.5rem }

@media (width < 62rem) {
  .job-headings { display: none }
  .job, .starts > li { grid-template-columns: 1fr auto auto }
  .job-name { grid-column: span 2 }
  .job-status { align-self: start; justify-self: end }
  .job-track { grid-area: 2 / 1 / 3 / -1 }
  .job-holder { grid-column: span 2 }
  .starts .job-name { grid-column: span 1 }
  .starts .job-condition { align-self: start }
  .starts .job-holder { grid-column: 1 / -1 }
}
