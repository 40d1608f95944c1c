@import "stet/look";

/* The build works out the page's colors from this one, for light and dark. */
@palette { color: #8a3f6b; gray: warm }

:root {
  --radius: 9px;
  --font-size: 15px;
  --font-heading: "Iowan Old Style", "Palatino Linotype", Palatino, Charter, Georgia, serif;
}

/* A term, a choice or a name may be one long word. A table scrolls, or its columns would collapse. */
body { overflow-wrap: anywhere }
table { overflow-wrap: normal }

form.full-width { max-width: none }
form.full-width [role=combobox] { width: 100% }
.slim { max-width: 28rem }

main.flow > section { border-top: 1px solid var(--border) }
p { margin-block: 0 }
.status { white-space: normal }
hgroup > p { margin-top: .2rem }
blockquote { margin: 0; padding: 0 0 0 .75rem; border-inline-start: 3px solid var(--accent); color: var(--foreground); font-style: italic; white-space: pre-line }
.lead { max-width: 44rem; color: var(--muted-foreground) }

.with-aside { display: grid; grid-template-columns: minmax(0, 1fr) 20rem; align-items: start; gap: 1.5rem }
.with-aside > .sticky { position: sticky; top: 5rem }
@media (width < 56rem) { .with-aside { grid-template-columns: minmax(0, 1fr) } }

/* Whatever comes from someone's own points is tinted, and is left off paper. */
.private { border-color: transparent; background: var(--selected) }
.only-you { display: flex; align-items: center; gap: .4rem; color: var(--primary-text); font-size: .8rem; font-weight: 600 }
@media print {
  .private, .no-print { display: none !important }
  .with-aside { display: block }
}

.meter { height: .5rem; overflow: hidden; border-radius: 99px; background: color-mix(in oklab, var(--primary) 15%, transparent) }
.meter > div { height: 100%; border-radius: inherit; background: var(--primary); transition: width .2s }

.sign-in { width: 100%; max-width: 24rem; margin-inline: auto }
.signed-out { visibility: hidden }
.sign-in-again { width: 26rem; border: 0; background: none; box-shadow: none }
.sign-in-again[open] { display: grid; gap: 1rem }
.sign-in-again > .row { order: -1 }
.sign-in-again::backdrop { background: var(--background) }
fieldset[name=code] { display: contents }
