.follow { display: flex; flex-wrap: wrap; gap: 0.5rem 0.9rem; align-items: center; margin-top: 0.75rem }
.follow p { flex: 1 1 16rem; font-size: 0.85rem; color: var(--muted-foreground) }
.load { margin-top: 0.5rem; font-weight: 600 }
