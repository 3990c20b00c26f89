.tone-1 { --tone: var(--ink-1) }
.tone-2 { --tone: var(--ink-2) }
.tone-3 { --tone: var(--ink-3) }
.tone-4 { --tone: var(--ink-4) }
.tone-5 { --tone: var(--ink-5) }
.tone-6 { --tone: var(--ink-6) }
.scheduled, .typical { --tone: var(--muted-foreground) }
.departed { --tone: var(--success) }
.canceled { --tone: var(--destructive) }

.tread {
  box-sizing: border-box;
  border-top: 3px solid var(--tone);
  background: linear-gradient(
    color-mix(in oklab, var(--tone) 34%, transparent),
    color-mix(in oklab, var(--tone) 9%, transparent)
  );
}
.typical .tread { border: 2px dashed var(--input); border-bottom: 0; background: none }
.typical strong { color: var(--muted-foreground) }
.canceled .tread, .canceled.tread { border-top: 0; background: var(--hatching) }

/* The scale lies behind the plots, and the headroom is for the highest tread's label. */
.staircase { --plot-height: 11rem; --headroom: 3rem; position: relative; padding-left: 3.5rem }
.scale { position: absolute; inset: var(--headroom) 0 auto; height: var(--plot-height) }
.scale span {
  position: absolute;
  inset-inline: 0;
  border-bottom: 1px dotted var(--border);
  color: var(--muted-foreground);
  font-size: 0.72rem;
}
ol { position: relative; display: flex; overflow-x: auto; margin: 0; padding: var(--headroom) 0 0; list-style: none }
li { flex: 1 0 4.2rem; min-width: min-content; margin: 0; text-align: center }
.plot { display: flex; flex-direction: column; justify-content: flex-end; height: var(--plot-height) }
.plot > * { flex: none }
.plot strong { font-size: 1.1rem; line-height: 1.25 }
.rise { margin-bottom: 0.15rem; color: var(--tone); font-size: 0.78rem }
.caption { padding: 0.5rem 0.15rem 0; color: var(--muted-foreground); font-size: 0.8rem }
.caption :global(.badge) { height: auto; max-width: 100%; white-space: normal; overflow-wrap: anywhere }

.small-staircase { display: flex; align-items: flex-end; height: var(--small-height, 1.75rem); border-bottom: 1px solid var(--border) }
.small-staircase .tread { flex: 0 1 20%; border-top-width: 2px }

@media (max-width: 40rem) {
  .staircase { padding-left: 0 }
  .scale span { color: transparent }
  li { flex-basis: 3.6rem }
  .plot strong { font-size: 0.82rem }
  .caption, .caption :global(.badge) { padding-inline: 0.1rem; font-size: 0.68rem }
}
