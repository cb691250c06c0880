.kind-icon {
  display: grid;
  flex: none;
  place-items: center;
  width: 2.75em;
  height: 2.75em;
  border-radius: 30%;
  background: hsl(var(--hue) 70% 91%);
  color: hsl(var(--hue) 60% 30%);
}
@media screen and (prefers-color-scheme: dark) {
  .kind-icon { background: hsl(var(--hue) 30% 20%); color: hsl(var(--hue) 70% 78%) }
}
.kind-icon :global(svg) { width: 1.4em; height: 1.4em }

.food { --hue: 28 }
.groceries { --hue: 100 }
.health { --hue: 175 }
.beauty { --hue: 330 }
.repairs { --hue: 212 }
.shops { --hue: 265 }
.community { --hue: 6 }
.other { --hue: 48 }

.hours { display: inline-grid; grid-template-columns: auto 1fr; column-gap: 0.75em }
.days { white-space: nowrap }
.spans { display: grid }
