.front-desk {
  display: grid;
  align-self: center;
  gap: 0.6rem;
  max-height: 100%;
  padding: 1.1rem 1.25rem;
  overflow-y: auto;
  border: 1px solid var(--edge);
  border-radius: 16px;
  background: var(--panel);
}

h2 { margin: 0; font-size: 1.5rem; color: var(--amber) }
p { margin: 0 }
.pitch { line-height: 1.45; color: var(--ink) }
.caption { display: flex; align-items: center; justify-content: space-between; margin-bottom: -0.4rem }
.caption label, legend { font-size: 0.875rem; font-weight: 600 }

textarea {
  field-sizing: fixed;
  resize: none;
  text-align: center;
  text-transform: uppercase;
  letter-spacing: 0.06em;
  background: var(--night);
}

.example-word { letter-spacing: 0.08em; color: var(--blue) }
.findings { font-size: 0.875rem; color: var(--faint) }
#verdict.refused { color: var(--alarm) }

fieldset { display: grid; grid-template-columns: 1fr 1fr; gap: 0.4rem; margin: 0; padding: 0; border: 0 }
legend { margin-bottom: 0.4rem; padding: 0 }
.terms { display: grid; grid-template-columns: 3fr 2fr; gap: 0.75rem }
.terms .option { padding-inline: 0; text-align: center }

.option {
  position: relative;
  display: grid;
  grid-template-columns: 1fr;
  align-content: start;
  gap: 0;
  padding: 0.45rem 0.65rem;
  border: 1px solid var(--edge);
  border-radius: 10px;
  cursor: pointer;
}

.option input { position: absolute; inset: 0; width: 100%; height: 100%; margin: 0; opacity: 0; cursor: pointer }
.option small { grid-column: 1; font-size: 0.75rem; color: var(--faint) }
.option:has(:checked) { border-color: var(--side, var(--blue)); box-shadow: 0 0 12px -3px var(--side, var(--blue)) }
.option:has(:checked) b { color: var(--side, var(--blue)) }
.option:has(:focus-visible) { outline: 2px solid var(--ink); outline-offset: 2px }
.primary { align-items: center; width: 100%; min-height: 2.75rem; margin-top: 0.3rem; font-size: 1rem; font-weight: 600 }

@media (max-width: 62rem) {
  .front-desk { grid-column: 1 / 3; margin-bottom: 1rem; padding: 1rem }
}

@media (forced-colors: active) {
  .option:has(:checked) { forced-color-adjust: none; border-color: Highlight; outline-color: CanvasText; background: Highlight; box-shadow: none }
  .option:has(:checked) :is(b, small) { color: HighlightText }
}
