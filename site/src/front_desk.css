.front-desk {
  display: grid;
  align-self: center;
  gap: 0.7rem;
  max-height: 100%;
  padding: 1.1rem 1.25rem;
  overflow-y: auto;
  border: 1px solid var(--edge);
  border-radius: 16px;
  background: var(--panel);
}

p { margin: 0 }

textarea {
  field-sizing: fixed;
  resize: none;
  text-align: center;
  text-transform: uppercase;
  letter-spacing: 0.06em;
  background: var(--night);
}

#verdict { font-size: 0.875rem; color: var(--faint) }
#verdict.refused { color: var(--alarm) }

@media (max-width: 62rem) {
  .front-desk { grid-column: 1 / 3; margin-bottom: 1rem; padding: 1rem }
}
