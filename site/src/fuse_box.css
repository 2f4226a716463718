/* Its height is fixed, so that the sign doesn't change size under the pointer. */
.fuse-box {
  display: grid;
  grid-template: auto 1fr auto / minmax(0, 1fr);
  align-items: center;
  justify-items: center;
  height: 9.75rem;
  padding: 0.6rem 1.25rem;
  border-top: 1px solid var(--edge);
  background: linear-gradient(#14112a, var(--night));
  text-align: center;
  outline: none;
}

.fuse-box.tall { height: auto }
p { margin: 0; max-width: none }
.news strong { margin-right: 0.4rem; font: 600 1.2rem/1.4 var(--font-heading); color: var(--side, var(--amber)) }
.news.final strong { display: block; font-size: 1.9rem; line-height: 1.15; text-shadow: 0 0 18px currentcolor }
.poor-deal { color: var(--amber) }
.tip { font-size: 0.875rem; color: var(--faint) }
.breakers { display: flex; justify-content: center; gap: 0.35rem; width: 100% }
.choices { display: flex; flex-wrap: wrap; justify-content: center; gap: 0.5rem }
.choices button:not(.primary) { background: #2b2750 }
.choices button:not(.primary):hover { background: #3a3569 }
.redeal { color: var(--faint); white-space: nowrap }

.breaker {
  display: grid;
  flex: 0 1 4.2rem;
  grid-template-columns: auto auto;
  place-content: center;
  place-items: center;
  gap: 0.15rem 0.4rem;
  min-width: 0;
  height: 3.9rem;
  padding: 0;
  border: 1px solid #4a4474;
  border-radius: 8px;
  background: linear-gradient(#2b2750, #1b1836);
  opacity: 1;
  cursor: pointer;
  touch-action: manipulation;
}

.breaker b { font-size: 1.1rem; line-height: 1; color: var(--ink) }

.breaker small {
  grid-column: 1 / 3;
  font-size: 0.72rem;
  line-height: 1.2;
  letter-spacing: 0.06em;
  white-space: normal;
  overflow-wrap: anywhere;
  color: var(--amber);
}

.breaker[aria-disabled="true"] { cursor: default }
.breaker.aimed { border-color: #fff; box-shadow: 0 0 14px -2px #dfe6ff }
.breaker.cut { border-color: #221e3d; background: #0c0a1a }
.breaker.cut :is(b, small) { color: #6a6488 }

/* The lever is up and glowing while the circuit is live. It drops in the color of whoever cut it. */
.lever { width: 0.7rem; height: 1.5rem; padding: 1px; border-radius: 4px; background: #05040c }

.lever::before {
  content: "";
  display: block;
  height: 50%;
  border-radius: 3px;
  background: var(--amber);
  box-shadow: 0 0 7px var(--amber);
  transition: translate 0.12s;
}

.cut .lever::before { translate: 0 100%; background: var(--side); box-shadow: none; opacity: 0.6 }

/* Deal again sits beside the news, and adds nothing to that row's height. */
@media (width > 62rem) {
  .fuse-box:has(.redeal) { grid-template-columns: 1fr auto 1fr }
  .fuse-box:has(.redeal) .news { grid-column: 2 }
  .breakers, .breakers + .tip { grid-column: 1 / -1 }
  .redeal { grid-area: 1 / 3; justify-self: end; margin-block: -0.5rem }
}

@media (max-width: 62rem) {
  .fuse-box { align-content: start; grid-template-rows: none; gap: 0.25rem; height: auto; margin-top: 0.4rem; padding: 0.25rem 0.5rem 1rem }
  .news { min-height: 2.55rem; font-size: 0.85rem; line-height: 1.3 }
  .news strong { font-size: 1rem }

  /* The tip goes above the breakers. Its height is that of the longest, so that they never move. */
  .tip { height: 5em; overflow-y: auto; font-size: 0.8rem; line-height: 1.25 }
  .breakers { order: 1; display: grid; grid-template-columns: repeat(8, minmax(0, 1fr)); gap: 0.25rem }
  .breaker { gap: 0.1rem 0.2rem; height: 2.9rem }
  .breaker b { font-size: 0.95rem }
  .breaker small { font-size: 0.6rem; letter-spacing: -0.02em }
  .lever { width: 0.5rem; height: 1.1rem }

  /* Deal again's row is kept when it goes, since a page that got shorter would scroll. */
  .fuse-box:has(.breakers) { grid-template-rows: auto auto auto 2.25rem; padding-bottom: 0.25rem }
  .redeal { order: 2 }
}

@media (width < 22.5rem) {
  .tip { height: 6.25em }
}

@media (forced-colors: active) {
  .breaker.aimed:not(:focus-visible) { outline: 3px solid Highlight; outline-offset: -3px }
  .breaker.cut { border: 1px dashed GrayText }
  .breaker.cut :is(b, small) { color: GrayText; text-decoration: line-through }
  .lever { outline: 1px solid ButtonText }
  .lever::before { background: ButtonText }
  .cut .lever { outline-color: GrayText }
  .cut .lever::before { background: GrayText; opacity: 1 }
}
