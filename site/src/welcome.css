.welcome { display: grid; grid-template-columns: minmax(0, 34rem) minmax(0, 24rem); place-content: center; align-items: center; gap: 2rem 5rem; min-height: 100dvh; padding: 2rem 1.25rem; background: linear-gradient(150deg, var(--selected), var(--background) 65%) }
.pitch { --gap: 1.25rem }
.name { display: flex; align-items: center; gap: .5rem; color: var(--primary-text); font: 600 1.15rem var(--font-heading) }
h1 { font-size: clamp(1.9rem, 5vw, 2.9rem); line-height: 1.1 }
.lead { font-size: 1.1rem }

.example { display: grid; gap: .6rem; margin: 0 }
.example p { display: flex; flex-wrap: wrap; align-items: baseline; justify-content: space-between; gap: 0 1rem }
.example b { font: 600 1.2rem var(--font-heading) }
.example .badge { justify-self: start }

@media (width < 56rem) {
  .welcome { grid-template-columns: minmax(0, 24rem) }
  .example { display: none }
}
