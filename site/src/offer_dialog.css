.offer-dialog { width: 42rem }
.offer-dialog:modal { padding-bottom: 0; scroll-padding-bottom: 9rem }
.offer-dialog :global(.form-error) { margin-bottom: 1rem }
textarea { min-height: 3rem }

/* The score and the buttons stay in view while the choices scroll. */
footer { position: sticky; bottom: 0; flex-wrap: wrap; align-items: center; padding-block: .75rem 1rem; border-top: 1px solid var(--border); background: var(--popover) }
footer .private { flex: 1 1 16rem; padding: .5rem .875rem .75rem; border-radius: var(--radius) }

h3 { margin-bottom: .35rem; font-size: .9rem }

.choices { display: grid; grid-template-columns: repeat(auto-fit, minmax(7.5rem, 1fr)); gap: .5rem }
.choices label { position: relative; display: grid; grid-template-columns: minmax(0, 1fr) 1.25rem; align-content: start; gap: 0 .25rem; padding: .5rem .75rem; border: 1px solid var(--input); border-radius: var(--radius); cursor: pointer }
.choices label > * { grid-column: 1 }
.choices label > small { grid-column: 1 / -1 }
.choices label > .mark { grid-area: 1 / 2; width: 1.25rem; height: 1.25rem }
.choices label:hover { background: var(--muted) }
.choices label:has(:checked) { border-color: var(--primary); background: var(--primary); color: var(--primary-foreground) }
.choices label:has(:checked) small { color: inherit }
.choices label:has(:focus-visible) { outline: 2px solid var(--ring); outline-offset: 2px }
