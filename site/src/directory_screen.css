.hero {
  display: flex;
  align-items: center;
  justify-content: space-between;
  gap: 3rem;
  padding: clamp(1.25rem, 4vw, 2.5rem);
  border-radius: calc(var(--radius) * 2);
  background: var(--tint);
}
.hero .stack { flex: 1; max-width: 38rem; min-width: 0 }
.hero h1 { font-size: clamp(1.75rem, 4vw, 2.5rem); line-height: 1.1 }
.hero p { font-size: 1.0625rem }
.hero input { width: 100%; height: 3rem; background-color: var(--card) }

.legend {
  display: none;
  flex: none;
  padding: 1rem 1.25rem;
  border-radius: var(--radius);
  background: var(--card);
}
.legend dd { margin: 0.125rem 0 0; color: var(--muted-foreground); font-size: 0.875rem }
.legend dd + dt { margin-top: 0.625rem }

.kinds { display: flex; gap: 0.375rem; padding: 3px; overflow-x: auto }
.kinds button { flex: none; border-radius: 2rem; font-size: 0.875rem }
.kinds [aria-pressed=true] { background: var(--primary); color: var(--primary-foreground) }
.kinds small { color: inherit; font-size: inherit; font-weight: 400 }

@media (width >= 48rem) {
  .legend { display: block }
  .kinds { flex-wrap: wrap }
}

.places {
  display: grid;
  grid-template-columns: repeat(auto-fill, minmax(min(20rem, 100%), 1fr));
  gap: 1rem;
  padding: 0;
  list-style: none;
}
.card { position: relative; display: flex; flex-direction: column; gap: 0.875rem; margin: 0; overflow-wrap: anywhere }
.card:hover { border-color: var(--primary) }
.card header { display: flex; flex-wrap: nowrap; align-items: center; gap: 0.75rem; margin: 0 }
.card h2 { font-size: 1.3rem; line-height: 1.2 }
.card h2 a { color: inherit; text-decoration: none }

/* The name's link covers the whole card, and the phone's lies over it. */
.card h2 a::after { content: ""; position: absolute; inset: 0 }
.line :global(a) { position: relative }

.line { display: grid; grid-template-columns: 1rem 1fr; align-items: center; gap: 0.125rem 0.625rem }
.line > :global(svg) { color: var(--muted-foreground) }
.line small { grid-column: 2; display: flex; flex-wrap: wrap; align-items: center; gap: 0.125rem 0.5rem; font-size: 0.8125rem }
.doubts { display: flex; align-items: center; gap: 0.625rem; font-size: 0.875rem; font-weight: 500 }
