.calls { border: 0; padding: 0 }
h2 { display: flex; align-items: center; gap: 0.5rem; margin: 0 0 0.5rem }
summary h2 { display: inline-flex; margin: 0 }
small { display: block; color: var(--muted-foreground) }
.who { min-width: 9rem; white-space: normal; overflow-wrap: anywhere }
.outlook { display: grid; gap: 0.25rem }
.flight { white-space: normal }
.flight a, .route { white-space: nowrap }
