.timeline { max-width: 44rem; margin-top: 1.5rem; padding: 0; list-style: none }
.timeline li {
  position: relative;
  display: flex;
  align-items: start;
  gap: 1rem;
  margin: 0;
  padding-bottom: 1.5rem;
}

/* The line that joins each dot to the next. */
.timeline li:not(:last-child)::before {
  content: "";
  position: absolute;
  inset-block: 2.25rem 0;
  inset-inline-start: calc(1.125rem - 1px);
  border-inline-start: 2px solid var(--border);
}

.dot {
  display: grid;
  flex: none;
  place-items: center;
  width: 2.25rem;
  height: 2.25rem;
  border: 2px solid var(--border);
  border-radius: 50%;
  background: var(--card);
  color: var(--muted-foreground);
}
.changed { border-color: var(--primary); background: var(--primary); color: var(--primary-foreground) }

.entry { display: grid; flex: 1; gap: 0.25rem; padding-top: 0.375rem; overflow-wrap: anywhere }
.said { font-size: 1.125rem }
.struck, .struck :global(span) { color: var(--muted-foreground); text-decoration: line-through }
.when { display: flex; flex-wrap: wrap; align-items: center; gap: 0.25rem 0.5rem; font-size: 0.8125rem }
