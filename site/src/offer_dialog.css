.offer-dialog { width: 42rem }
.offer-dialog .private { --gap: .5rem; padding: .875rem 1rem }
h3 { margin-bottom: .35rem; font-size: .9rem }

.choices { display: grid; grid-template-columns: repeat(auto-fit, minmax(7.5rem, 1fr)); gap: .5rem }
.choices label { position: relative; display: grid; grid-template-columns: 1fr; align-content: start; gap: 0; padding: .5rem .75rem; border: 1px solid var(--input); border-radius: var(--radius); overflow-wrap: anywhere; cursor: pointer }
.choices label > * { grid-column: 1 }
.choices label:hover { background: var(--muted) }
.choices label:has(:checked) { border-color: var(--primary); background: var(--primary); color: var(--primary-foreground) }
.choices label:has(:checked) small { color: inherit }
.choices label:has(:focus-visible) { outline: 2px solid var(--ring); outline-offset: 2px }
