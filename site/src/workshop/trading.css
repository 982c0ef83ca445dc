.trading { --gap: 0 0.55rem; margin-top: 0.9rem; padding-top: 0.9rem; border-top: 1px solid var(--border); align-items: end }
label { flex: 1 1 0; min-width: 0; max-width: 16rem }
p { flex: 1 0 100%; margin: 0 }
p:not(:empty) { margin-top: 0.4rem }
