.trail {
  --size: 2.25rem;
  display: grid;
  grid-template-columns: repeat(3, minmax(0, 1fr));
  margin: 0;
  padding: 0;
  list-style: none;
}
.trail li {
  position: relative;
  display: grid;
  gap: .15rem;
  align-content: start;
  margin: 0;
  padding-inline-end: .75rem;
  color: var(--muted-foreground);
}
.trail li:is(.done, [aria-current]) b { color: var(--foreground) }
.trail .stud { margin-bottom: .35rem }

/* The thread from each button to the next. */
.trail li:not(:last-child)::before {
  content: "";
  position: absolute;
  top: calc(var(--size) / 2 - 1px);
  inset-inline: calc(var(--size) + .4rem) .4rem;
  border-top: 2px dashed var(--border);
}
.trail li.done::before { border-color: var(--primary) }
.trail li:has(+ .done)::before { border-top-style: solid }

.stud {
  box-sizing: border-box;
  width: var(--size);
  height: var(--size);
  border: 2px dashed var(--input);
  border-radius: 50%;
}
.trail [aria-current] .stud { border-color: var(--primary) }
.trail .done .stud {
  --hole: var(--card) 2px, transparent 2.5px;
  border: 3px solid var(--primary);
  box-shadow: inset 0 0 0 1px color-mix(in srgb, var(--card) 50%, transparent);
  background:
    radial-gradient(circle at 37% 37%, var(--hole)), radial-gradient(circle at 63% 37%, var(--hole)),
    radial-gradient(circle at 37% 63%, var(--hole)), radial-gradient(circle at 63% 63%, var(--hole)),
    var(--primary);
}

.small-trail { --size: .75rem; display: inline-flex; flex: none; gap: .2rem }
.small-trail .stud { border: 1.5px solid var(--input) }
.small-trail .done { border-color: var(--primary); background: var(--primary) }
