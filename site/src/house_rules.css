.house-rules { border: 1px solid var(--edge); background: #120f29; color: var(--ink) }
h2 { color: var(--amber); outline: none }
ol { display: grid; gap: 0.7rem; padding-inline-start: 1.3rem }
li { margin: 0 }
p { color: var(--faint) }
b { color: var(--ink) }

.example {
  display: block;
  margin: 0.3rem 0 0;
  font: 600 1.25rem var(--font-heading);
  letter-spacing: 0.12em;
  color: #7b7596;
}

mark { padding: 0; background: none; color: #ffe3f6; text-shadow: 0 0 3px var(--pink), 0 0 12px var(--pink) }

@media (forced-colors: active) {
  mark { background: Mark }
}
