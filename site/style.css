@import "stet/look";

/* Hi-vis amber on warm grays. Red is kept for what's late. */
@palette { color: #d97706; gray: warm; buttons: ink }

.account { display: flex; gap: .5rem; align-items: center; color: inherit; text-decoration: none }
.tight { --gap: .375rem }
.short { flex: none; width: 8rem }
.machine-form { max-width: 36rem }

.sign-in { width: 100%; max-width: 26rem; margin: 8vh auto 0 }
.sign-in hgroup svg { width: 3rem; height: 3rem; color: var(--primary-text) }
.signed-out { visibility: hidden }
.sign-in-again { width: 28rem; border: 0; background: none; box-shadow: none }
.sign-in-again .sign-in { margin-top: 1rem }
.sign-in-again::backdrop { background: var(--background) }
