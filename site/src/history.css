.history { padding: 0; list-style: none }
.history li { display: grid; grid-template-columns: auto minmax(0, 1fr) auto; align-items: start; gap: .75rem; margin: 0; padding-block: .875rem }
.history li + li { border-top: 1px solid var(--border) }
.what { display: grid; gap: .4rem }
.what .row { --gap: .5rem }

.worth { display: grid; gap: .35rem; width: 20rem; padding: .6rem 1.25rem .8rem; border-radius: var(--radius) }
.worth p { display: flex; justify-content: space-between }
@media (width < 56rem) { .history li { column-gap: .5rem } .worth { grid-column: 2; width: auto } }
