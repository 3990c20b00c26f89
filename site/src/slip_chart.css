.slip-chart { display: flex; gap: clamp(2rem, 5vw, 3rem); height: 7rem; margin: 1.4rem 0.9rem 1.6rem }
.departures, .cancellations { position: relative; display: flex; border-bottom: 1px solid var(--input) }
.departures, .bins { flex: 1; min-width: 0 }
.cancellations { width: 2rem }
.bins { display: flex }
.bin { display: flex; flex: 1; flex-direction: column-reverse; padding-inline: 1px }

.brick { flex: none; box-sizing: border-box; border-bottom: 2px solid var(--card); border-radius: 3px; background: var(--verdict) }
.brick:hover { filter: brightness(1.3) }
.dense .brick { border: 0; border-radius: 0 }

.deadline {
  position: absolute;
  inset: 0 auto 0 0;
  border-right: 2px solid var(--primary);
  background: color-mix(in oklab, var(--success-mark) 7%, transparent);
  pointer-events: none;
}
.deadline span { position: absolute; right: 0; bottom: 100%; translate: 50%; color: var(--primary-text); font-size: 0.75rem; font-weight: 600 }
.tick { position: absolute; top: calc(100% + 0.3rem); translate: -50%; color: var(--muted-foreground); font-size: 0.72rem; white-space: nowrap }
