/* Large enough to use by torchlight, with gloves on. */
.reading-form { display: grid; grid-template-columns: 1fr 1fr; gap: .75rem; align-items: start }
.reading-form > :not(div) { grid-column: 1 / -1 }
label { font-size: .8125rem }
input { height: 3.25rem; font-size: 1.5rem; font-weight: 600 }
button { height: 3rem; width: 100%; font-size: 1rem }

/* Only one of the labels wraps on a small phone, which would put the fields out of line. */
@media (width < 24rem) { label { grid-template-rows: 2lh auto; align-items: end } }
