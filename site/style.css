@import "stet/look";

/* Indigo thread on unbleached linen. */
@palette { color: #35508f; gray: warm }

:root {
  --font-heading: "Iowan Old Style", "Palatino Linotype", Palatino, Charter, Georgia, serif;
  --font-size: 15px;
  --background: light-dark(#faf6ee, #171513);
  --radius: 10px;
}

.brand { font-family: var(--font-heading); font-size: 1.15rem }
.shell > header { border-bottom: 2px dashed var(--border) }
.short-form { max-width: 26rem }

.doorstep { max-width: 28rem; padding-top: 10vh }
.doorstep .brand { display: flex; gap: .5rem; align-items: center; justify-content: center; font-size: 1.5rem; text-decoration: none }

.sign-in { width: 100%; max-width: 24rem; margin-inline: auto }
.signed-out { visibility: hidden }
.sign-in-again { width: 26rem; border: 0; background: none; box-shadow: none }
.sign-in-again[open] { display: grid; gap: 1rem }
.sign-in-again > .row { order: -1 }
.sign-in-again::backdrop { background: var(--background) }
fieldset[name=code] { display: contents }
