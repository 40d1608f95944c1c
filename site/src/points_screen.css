.sliders { display: grid; gap: .5rem }
.slider { display: grid; grid-template-columns: minmax(0, 11rem) minmax(0, 1fr) 4rem auto; align-items: center; gap: .25rem 1rem }
.slider > input { width: 100%; min-width: 0 }
.slider > input:not([type=range]) { text-align: end; font-variant-numeric: tabular-nums }
.slider > input:disabled { opacity: 1; color: var(--foreground); cursor: default }
.slider :global(.field-error) { grid-column: 1 / -1; order: 1 }
.slider:has(:checked) > span { color: var(--muted-foreground); text-decoration: line-through }
.slider:has(:checked) > input:disabled { opacity: .5 }
.rule-out { font-size: .875rem; font-weight: 400; white-space: nowrap }
@media (width < 40rem) {
  .slider { grid-template-columns: 6.25rem minmax(0, 1fr) 3.75rem; column-gap: .5rem }
  .rule-out { grid-column: 2 / -1; margin-bottom: .5rem }
}

.priorities { display: grid; gap: .75rem; margin: 0; padding: 0; list-style: none }
.priorities li { display: grid; grid-template-columns: 1fr auto; gap: .25rem .5rem; margin: 0 }
.priorities :global(.meter) { grid-column: 1 / -1 }
