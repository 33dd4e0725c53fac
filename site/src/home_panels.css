.washing-line {
  display: grid;
  gap: 1.5rem .75rem;
  grid-template-columns: repeat(auto-fit, minmax(10rem, 1fr));
  padding-block: .75rem;
}
.washing-line a {
  display: grid;
  gap: .3rem;
  align-content: start;
  justify-items: center;
  color: inherit;
  text-align: center;
  text-decoration: none;
  overflow-wrap: anywhere;
}
.washing-line a:hover h3 { text-decoration: underline }
.to-do { display: grid; gap: .6rem; margin: 0; padding-inline-start: 1.5rem; list-style: decimal }
.missing-sign-ins { column-gap: 1.25rem }
.missing-sign-ins small { display: inline }
.roster h3 { font-size: 1.05rem }
