.sliders { display: grid; gap: .5rem; container-type: inline-size }
.slider { display: grid; grid-template-columns: minmax(0, 11rem) minmax(0, 1fr) 4rem; align-items: center; gap: .25rem 1rem }
.slider > input { width: 100%; min-width: 0 }
.slider > input:not([type=range]) { text-align: end; font-variant-numeric: tabular-nums }
.slider > input:disabled { opacity: 1; color: var(--foreground); cursor: default }
.slider :global(.field-error) { grid-column: 1 / -1; order: 1 }
.slider:has(:checked) > span { color: var(--muted-foreground); text-decoration: line-through }
.slider:has(:checked) > input:disabled { opacity: .5 }
@media (width < 40rem) { .slider { grid-template-columns: 6.25rem minmax(0, 1fr) 3.75rem; column-gap: .5rem } }

/* The box goes below its slider, unless there's room beside it. */
.rule-out { grid-column: 2 / -1; margin-bottom: .5rem; font-size: .875rem; font-weight: 400 }
@container (width >= 38rem) {
  .slider { grid-template-columns: minmax(0, 11rem) minmax(0, 1fr) 4rem max-content }
  .rule-out { grid-column: auto; margin-bottom: 0 }
}

.priorities { display: grid; gap: .75rem; margin: 0; padding: 0; list-style: none }
.priorities li { display: grid; grid-template-columns: 1fr auto; gap: .25rem .5rem; margin: 0 }
.priorities :global(.meter) { grid-column: 1 / -1 }
