.word-list {
  align-self: center;
  max-height: 100%;
  padding: 0.75rem 0.5rem 0.5rem;
  overflow-y: auto;
  border: 1px solid var(--edge);
  border-radius: 16px;
  background: var(--panel);
  transition: border-color 0.3s, box-shadow 0.3s;
}

.word-list.active {
  border-color: var(--side);
  box-shadow: 0 0 22px -4px var(--side), inset 0 0 14px -8px var(--side);
}

header {
  display: flex;
  flex-wrap: wrap;
  align-items: baseline;
  justify-content: space-between;
  gap: 0 0.5rem;
  padding: 0 0.6rem 0.4rem;
}

h2 { margin: 0; font-size: 1.1rem; color: var(--side) }
header p { margin: 0; font-size: 0.8rem; color: var(--faint) }
ul, li { margin: 0; padding: 0; list-style: none }
li + li { margin-top: 2px }

.word {
  display: flex;
  flex-wrap: wrap;
  align-items: baseline;
  justify-content: space-between;
  gap: 0.3rem 0.25rem;
  width: 100%;
  padding: 0.55rem 0.6rem 0.7rem;
  border-radius: 10px;
  white-space: nowrap;
  opacity: 1;
}

strong {
  font: 600 1.3rem/1.2 var(--font-heading);
  letter-spacing: 0.08em;
  color: color-mix(in srgb, var(--side) 25%, white);
  text-shadow: 0 0 3px var(--side), 0 0 14px var(--side);
  transition: color 0.6s, text-shadow 0.6s;
}

/* A long count takes a line of its own. Its flex-basis decides that, and not the text that it has now. */
.routes {
  flex-grow: 1;
  min-width: 0;
  line-height: 1;
  font-size: 0.8rem;
  font-variant-numeric: tabular-nums;
  text-align: end;
  color: var(--faint);
}

.routes b { font-size: 1rem; color: var(--ink) }
.traced { background: color-mix(in srgb, var(--side) 16%, transparent) }
.word[aria-pressed="true"] { box-shadow: inset 0 0 0 1px var(--side) }
.doomed { background: #ff5a3c2b }
.doomed .routes b { color: var(--alarm) }
.dead strong { color: #7b7596; text-shadow: none; text-decoration: line-through 2px }

.gauge { position: relative; flex-basis: 100%; height: 4px; border-radius: 2px; background: #262245 }
.gauge span { position: absolute; inset: 0 auto 0 0; border-radius: 2px; transition: width 0.2s }
.at-risk { background: #fff }
.safe { background: var(--side) }

@media (max-width: 62rem) {
  .word-list { padding: 0.4rem 0.15rem 0.15rem; border-radius: 12px }
  header { padding: 0 0.45rem }
  h2 { font-size: 0.95rem }
  .word { gap: 0.1rem 0.25rem; padding: 0.2rem 0.45rem 0.3rem }
  strong { font-size: 1rem; letter-spacing: 0.04em }
  .routes { font-size: 0.72rem }
  .routes b { font-size: 0.85rem }
  .gauge { height: 3px }
}

@media (forced-colors: active) {
  strong { transition: none }
  .gauge, .at-risk { background: none }
  .safe { background: ButtonText }
  .word[aria-pressed="true"] { background: Highlight; box-shadow: none }
  .word[aria-pressed="true"] :is(strong, .routes, b) { color: HighlightText; text-shadow: none }
  .word[aria-pressed="true"] .safe { background: HighlightText }
}
