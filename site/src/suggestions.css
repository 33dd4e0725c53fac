.place {
  width: 1.5rem;
  color: var(--muted-foreground);
  font: 1.3rem var(--font-heading);
  text-align: center;
}
.caution {
  display: flex;
  flex-basis: 100%;
  gap: .4rem;
  align-items: center;
  padding-inline-start: 2.25rem;
}
.choice { flex-basis: 100%; padding-inline-start: 2.25rem }
.choice:not(.warning) { color: var(--muted-foreground) }
