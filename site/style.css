@import "stet/look";

/* The amber of a departure board. */
@palette { color: #f2a81d; gray: cool }

:root {
  /* A cancellation is hatched wherever it's drawn, so that it doesn't depend on its color. */
  --hatching: repeating-linear-gradient(
    135deg,
    color-mix(in oklab, var(--destructive) 70%, transparent) 0 2px,
    color-mix(in oklab, var(--destructive) 12%, transparent) 2px 7px
  );
}

.clock { font-family: ui-monospace, "SF Mono", Menlo, Consolas, monospace; letter-spacing: -0.03em; white-space: nowrap }
.short-form { max-width: 28rem }

.welcome { display: grid; place-items: center; min-height: 100dvh; padding: 1rem }
.sign-in { width: 100%; max-width: 24rem; margin-inline: auto }
.signed-out { visibility: hidden }
.sign-in-again { width: 26rem; border: 0; background: none; box-shadow: none }
.sign-in-again[open] { display: grid; gap: 1rem }
.sign-in-again > .row { order: -1 }
.sign-in-again::backdrop { background: var(--background) }
fieldset[name=code] { display: contents }
