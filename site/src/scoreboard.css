.scoreboard { display: flex; gap: 1rem; margin: 0; padding: 0; list-style: none; white-space: nowrap }
li { margin: 0; color: var(--side, var(--amber)) }
b { color: var(--ink) }

/* The page scrolls here, so the score stays at the top of the screen. The header makes room for it. */
@media (max-width: 62rem), (height < 40rem) {
  .scoreboard {
    position: fixed;
    inset: 0 0 auto;
    z-index: 1;
    justify-content: center;
    font-size: 0.75rem;
    line-height: 1.125rem;
    background: #1b1836;
  }
}
