.detail {
  display: grid;
  grid-template-columns: 8rem minmax(0, 1fr) auto;
  align-items: baseline;
  gap: 0.375rem 1rem;
  margin: 0;
  padding: 1rem 1.25rem;
}
.detail:not(:first-child) { border-top: 1px solid var(--border) }
.doubted { background: var(--doubt-tint) }

.label { color: var(--muted-foreground) }
.label :global(svg) { display: inline; margin-inline-end: 0.5rem; vertical-align: -0.125em }
.value { font-size: 1.125rem; overflow-wrap: anywhere }
.standing {
  display: flex;
  flex-wrap: wrap;
  align-items: center;
  gap: 0.25rem 0.5rem;
  margin-top: 0.25rem;
  color: var(--muted-foreground);
  font-size: 0.8125rem;
}
.mine { margin-top: 0.5rem }
.buttons { display: flex; flex-wrap: wrap; align-self: center; gap: 0.375rem }
.asked { grid-column: 2 / -1; margin-top: 0.25rem }
.buttons:empty { display: none }

@media (width < 48rem) {
  .detail { grid-template-columns: minmax(0, 1fr); padding-inline: 1rem }
  .asked { grid-column: 1 }
}
