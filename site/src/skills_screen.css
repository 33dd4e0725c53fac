.skills {
  display: grid;
  gap: 1.25rem;
  grid-template-columns: repeat(auto-fill, minmax(min(20rem, 100%), 1fr));
}
.skill { position: relative; align-content: start }
.edit { position: absolute; top: .4rem; inset-inline-end: .4rem }
.top { display: grid; grid-template-columns: 7rem 1fr; gap: 1rem; align-items: start }
.top > div { display: grid; gap: .4rem; justify-items: start; overflow-wrap: anywhere }
ul { display: grid; gap: .6rem; margin: 0; padding: 1rem 0 0; border-top: 2px dashed var(--border) }
ul:not(:has(li)) { display: none }
li { display: flex; gap: .5rem; align-items: center; justify-content: space-between; margin: 0 }
