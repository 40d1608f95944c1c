.tiles { display: grid; grid-template-columns: repeat(auto-fit, minmax(min(9rem, 100%), 1fr)); gap: .75rem; margin: 0 }
.tiles > div { padding: .875rem 1rem; border-radius: var(--radius); background: var(--secondary) }
.tiles > .changed { background: var(--warning-soft) }
.tiles dt { color: var(--muted-foreground); font-size: .875rem }
.tiles dd { margin: 0 }
.tiles .choice { font: 600 1.45rem/1.25 var(--font-heading) }
.tiles .long { font-size: 1.1rem }
.tiles .was { color: var(--warning); font-size: .8rem }

.picks { display: flex; flex-wrap: wrap; gap: .35rem; max-width: none }
.picks > span { padding: .15rem .6rem; border-radius: .5rem; background: var(--secondary); color: var(--muted-foreground); font-size: .875rem }
.picks > .changed { background: var(--warning-soft) }

.score { display: grid; gap: .5rem }
.score b { margin-inline: .15rem; font: 600 2rem/1 var(--font-heading) }
.breakdown { display: grid; gap: .25rem; margin: 0; padding: 0; list-style: none }
.breakdown li { display: flex; justify-content: space-between; gap: 1rem; margin: 0 }
.breakdown .number { color: var(--muted-foreground); white-space: nowrap }
.breakdown b { color: var(--foreground) }
