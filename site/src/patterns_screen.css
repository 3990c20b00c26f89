.stage { display: grid; gap: 0.25rem; min-width: 8.5rem; padding-block: 0.4rem }
