@import "stet/look";

/* The amber of a departure board. */
@palette { color: #f2a81d; gray: cool }

:root {
  /* A cancellation is hatched wherever it's drawn, so that it doesn't depend on its color. */
  --hatching: repeating-linear-gradient(
    135deg,
    color-mix(in oklab, var(--destructive) 70%, transparent) 0 2px,
    color-mix(in oklab, var(--destructive) 12%, transparent) 2px 7px
  );
}

.clock { font-variant-numeric: tabular-nums; white-space: nowrap }
.short-form { max-width: 28rem }

dialog.titled { width: 30rem; white-space: normal; text-align: start }
dialog.titled:has(.staircase) { width: 42rem }
.field-row { display: grid; grid-auto-flow: column; grid-auto-columns: minmax(0, 1fr); gap: 0.75rem }
input.code { text-transform: uppercase }
.time-field { display: grid; grid-template-columns: minmax(0, 1fr) minmax(9.5rem, 1fr); gap: 0.5rem 0.75rem; margin: 0; border: 0; padding: 0 }
.time-field > :nth-child(n + 3) { grid-column: 1 / -1 }

.spare-minutes, .spare-minutes label { display: flex; align-items: center; gap: 0.75rem; white-space: nowrap }
.spare-minutes input[type=number] { width: 5.5rem }
.spare-minutes input[type=range] { flex: 1; min-width: 0 }

.in_time { --verdict: var(--success-mark) }
.too_late { --verdict: var(--input) }
.canceled { --verdict: var(--hatching) }
.prospects { margin: 0 }
.tally-bar { display: flex; overflow: hidden; height: 0.5rem; border-radius: 3px }
.tally-bar span { background: var(--verdict) }

.workspace { display: grid; grid-template-columns: minmax(0, 1fr) 22rem; align-items: start; gap: 1rem }
.main-column, .side-column { display: grid; grid-template-columns: minmax(0, 1fr); gap: 1rem }
.workspace .card { margin: 0 }

/* In one column, the form for a new time comes straight after the staircase. */
@media (max-width: 60rem) {
  .workspace { grid-template-columns: minmax(0, 1fr) }
  .main-column, .side-column { display: contents }
  .workspace .promises, .workspace form.card { order: -1 }
}

.welcome { display: grid; place-items: center; min-height: 100dvh; padding: 1rem }
.sign-in { width: 100%; max-width: 24rem; margin-inline: auto }
.signed-out { visibility: hidden }
.sign-in-again { width: 26rem; border: 0; background: none; box-shadow: none }
.sign-in-again[open] { display: grid; gap: 1rem }
.sign-in-again > .row { order: -1 }
.sign-in-again::backdrop { background: var(--background) }
fieldset[name=code] { display: contents }
