h2 { display: flex; align-items: center; gap: .5rem }
h2 :global(svg) { color: var(--primary-text) }

.trades { display: grid; grid-template-columns: repeat(auto-fill, minmax(min(18rem, 100%), 1fr)); gap: 1rem; padding: 0; list-style: none }
.trade { display: flex; flex-direction: column; gap: .875rem; margin: 0 }
.trade dl { display: grid; flex: 1; align-content: start; gap: .5rem; margin: 0 }
.trade dl > div { display: block }
.trade dt { color: var(--muted-foreground); font-size: .875rem }
.trade dd { margin: 0 }
/* A long choice wraps by itself, so that none of its lines is beside the other choice. */
.trade bdi { display: inline-block; max-width: 100% }
.trade b { font: 600 1.2rem/1.25 var(--font-heading) }
.gains { display: flex; flex-wrap: wrap; gap: .4rem }
.gains .badge { height: auto; white-space: normal }
