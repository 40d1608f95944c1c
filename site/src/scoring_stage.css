.agenda { display: grid; gap: .75rem; margin: 0 }
.agenda > div { display: flex; flex-wrap: wrap; align-items: center; gap: .5rem }
.agenda dt { flex: 0 0 11rem; color: var(--foreground); font-weight: 600 }
.agenda dd { margin: 0; padding: .3rem .8rem; border-radius: 99px; background: var(--secondary) }
@media (width < 40rem) { .agenda dt { flex-basis: 100% } }
