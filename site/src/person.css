/* A pile of accents would otherwise be drawn over the lines above and below. */
bdi { display: inline-block; max-width: 100%; overflow: clip; overflow-wrap: anywhere }

.email {
  display: inline-flex;
  align-items: baseline;
  gap: 0.375em;
  max-width: 100%;
  padding: 0.0625em 0.4375em;
  border: 1px solid var(--border);
  border-radius: 0.375em;
  background: var(--tint);
  color: var(--foreground);
  font-family: ui-monospace, monospace;
  font-size: 0.8125rem;
  overflow-wrap: anywhere;
}
.email :global(svg) { flex: none; align-self: center }
