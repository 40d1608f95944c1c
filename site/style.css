@import "stet/look";

/* The build works out the page's colors from this one, for light and dark. */
@palette { color: #8a3f6b; gray: warm }

:root {
  --radius: 9px;
  --font-size: 15px;
  --font-heading: "Iowan Old Style", "Palatino Linotype", Palatino, Charter, Georgia, serif;
}

.account { display: flex; align-items: center; gap: .5rem; color: inherit; text-decoration: none }
form.full-width { max-width: none }
form.full-width [role=combobox] { width: 100% }
.slim { max-width: 28rem }

.sign-in { width: 100%; max-width: 24rem; margin-inline: auto }
.signed-out { visibility: hidden }
.sign-in-again { width: 26rem; border: 0; background: none; box-shadow: none }
.sign-in-again[open] { display: grid; gap: 1rem }
.sign-in-again > .row { order: -1 }
.sign-in-again::backdrop { background: var(--background) }
fieldset[name=code] { display: contents }
