.caves { min-width: 0; max-width: 100%; }
.medal { display: inline-flex; }
.medal-gold { color: #ffcb45; }
.medal-silver { color: #c3ccd6; }

header { flex-wrap: wrap; }
.best-run { display: flex; flex-wrap: wrap; align-items: center; gap: 0.25rem 0.75rem; }

dl { display: flex; justify-content: space-between; gap: 0.5rem; margin: 0; }
dl > div { display: block; }
dt { color: var(--muted-foreground); font-size: 0.75rem; }
dd { margin: 0; color: var(--sun); font-weight: 600; }

/* A click in the blank beside the box mustn't end the week. */
label { justify-self: start; }

details, summary { min-height: 0; margin: 0; padding: 0; border: 0; }
