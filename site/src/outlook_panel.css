.headline { display: flex; flex-wrap: wrap; align-items: center; gap: 0.25rem 1.25rem }
.headline strong { font-size: 2.75rem; font-variant-numeric: tabular-nums; letter-spacing: -0.03em; line-height: 1.1 }
.headline > div { flex: 1 1 16rem }
.headline p { margin: 0 0 0.3rem }

.legend { display: flex; flex-wrap: wrap; gap: 0.25rem 1rem; margin: 0; padding: 0; list-style: none; color: var(--muted-foreground) }
.legend li { display: flex; align-items: center; gap: 0.4rem; margin: 0 }
.legend li::before { content: ""; width: 0.8rem; height: 0.8rem; border-radius: 3px; background: var(--verdict) }

.stats dd { font-size: 1.25rem }
