.lines { display: grid; grid-template-columns: minmax(0, 1fr); gap: 0.5rem }
.lines > p { font-weight: 500 }
.lines > button { justify-self: start }

.line {
  display: flex;
  flex-wrap: wrap;
  gap: 0.5rem;
  padding: 0.5rem;
  border: 1px solid var(--border);
  border-radius: var(--radius);
}
.days, .times { display: flex; flex: 1 1 19rem; align-items: center; gap: 0.25rem; min-width: 0 }
.days button { flex: 1; min-width: 0; padding-inline: 0; font-size: 0.8125rem }
.days [aria-pressed=true] { background: var(--primary); color: var(--primary-foreground) }
.times input { flex: 1; min-width: 0; padding-inline: 0.25rem; font-size: 0.9375rem }
