@import "stet/look";

/* Indigo thread on unbleached linen. */
@palette { color: #35508f; gray: warm }

:root {
  --font-heading: "Iowan Old Style", "Palatino Linotype", Palatino, Charter, Georgia, serif;
  --font-size: 15px;
  --background: light-dark(#faf6ee, #171513);
  --radius: 10px;
}

h2, h3 { font-family: var(--font-heading); font-size: 1.3rem }
.brand { font-family: var(--font-heading); font-size: 1.15rem }
.shell > header { border-bottom: 2px dashed var(--border) }
.short-form { max-width: 26rem }
.form-dialog { width: 32rem }
.form-dialog > h2 { margin-bottom: 1rem }
.pair { display: grid; gap: 1rem; grid-template-columns: repeat(auto-fit, minmax(11rem, 1fr)) }

.roomy { --gap: 2rem }
.with-aside { display: flex; flex-wrap: wrap; gap: 2rem; align-items: start }
.with-aside > * { flex: 999 1 26rem; min-width: 0 }
.with-aside > aside { flex: 1 1 20rem }

.person {
  display: inline-flex;
  gap: .5em;
  align-items: center;
  color: inherit;
  font-weight: 600;
  text-decoration: none;
}
.person small { display: block; color: var(--muted-foreground); font-weight: 400 }
a.person:hover .name { text-decoration: underline }
.name { overflow-wrap: anywhere }
.note { font-style: italic; white-space: pre-line; overflow-wrap: anywhere }
.contact p { display: flex; gap: .5rem; align-items: center; overflow-wrap: anywhere }

/* A list of people, each with their buttons at the far end. */
.roll { margin: 0; padding: 0; list-style: none }
.row + .roll { margin-top: .5rem }
.roll > li {
  display: flex;
  flex-wrap: wrap;
  gap: .4rem .75rem;
  align-items: center;
  margin: 0;
  padding-block: .65rem;
}
.roll > li + li { border-top: 1px solid var(--border) }
.roll > li > .person { flex: 1 1 7.5rem }
.second-line { flex-basis: 100% }
.answers .coming[aria-pressed=true] { background: var(--success); color: var(--card) }
.answers .not_coming[aria-pressed=true] { background: var(--warning); color: var(--card) }
.availability { display: grid; justify-items: end }
.untold { display: block }
.untold ul { margin-block: .4rem 0; overflow-wrap: anywhere }
.session-picker { width: auto }

.plan { --gap: 1rem }
.plan p { margin: .15rem 0 0 }
.plan .when { flex: 1 1 12rem }
.day-tile {
  display: grid;
  flex: none;
  place-content: center;
  width: 3.25rem;
  height: 3.25rem;
  border-radius: var(--radius);
  background: var(--primary);
  color: var(--primary-foreground);
  outline: 1.5px dashed;
  outline-offset: -5px;
  font-size: .7rem;
  line-height: 1.1;
  text-align: center;
  text-transform: uppercase;
}
.day-tile b { font-size: 1.15rem }

.doorstep { max-width: 28rem; margin-inline: auto; padding-top: 6vh }
.bunting { display: grid; grid-template-columns: repeat(3, 1fr) }
.app-name { font: 700 2rem var(--font-heading); text-align: center }
.doorstep h1 { font-size: 1.4rem }

.sign-in { width: 100%; max-width: 24rem; margin-inline: auto }
.signed-out { visibility: hidden }
.sign-in-again { width: 26rem; border: 0; background: none; box-shadow: none }
.sign-in-again[open] { display: grid; gap: 1rem }
.sign-in-again > .row { order: -1 }
.sign-in-again::backdrop { background: var(--background) }
