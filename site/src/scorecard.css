.scorecard {
  display: grid;
  grid-template: "decision games" 1fr "again games" 1fr / 23rem minmax(0, 42rem);
  place-items: start center;
  gap: 0.6rem 1.5rem;
  margin-top: 0.4rem;
}

.decision { grid-area: decision; align-self: end; margin: 0 }
.decision strong { display: block; font: 600 1.5rem/1.3 var(--font-heading); color: var(--amber); text-shadow: 0 0 18px currentcolor }
.primary { grid-area: again }
.games { grid-area: games; width: 100%; margin: 0; padding: 0; background: none; text-align: start }
.row-link { font-size: inherit; color: var(--amber); text-decoration: underline; white-space: nowrap }

@media (max-width: 62rem) {
  .scorecard { grid-template: "decision" "games" "again" / minmax(0, 42rem); margin: 0 }
  .decision strong { font-size: 1.1rem }
}
