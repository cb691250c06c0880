@import "stet/look";

@palette { color: #1f6b4a; gray: warm }

:root {
  --font-size: 16px;
  --font-heading: "Iowan Old Style", Charter, Georgia, "Liberation Serif", serif;
  --paper: #fbf9f3;
  --tint: #e6efdf;
  --doubt-tint: #fffaeb;
}
@media screen and (prefers-color-scheme: dark) {
  :root { --paper: var(--background); --tint: #1c2a21; --doubt-tint: #2a2417 }
}

body { background: var(--paper) }
h1, h2, p { margin-block: 0 }
hgroup > p { margin-top: 0.25rem }
main > :is(h1, h2) { margin-block: 1rem }
main > p { margin-block: 1rem }
h2 { font-family: var(--font-heading); font-size: 1.375rem }
.badge { font-size: 0.8125rem }
.brand { font-family: var(--font-heading); font-size: 1.25rem }
.count { padding: 0.05em 0.45em; border-radius: 1em; background: var(--primary); color: var(--primary-foreground); font-size: 0.8em }
.back { display: inline-flex; align-items: center; gap: 0.375rem; width: fit-content; text-decoration: none }

/* Her name gives way to the links beside it. */
.shell > header > nav { flex: none }
.account-menu, .account-menu .wide-only { min-width: 0 }
.account-menu > button { max-width: 100% }
.account-menu bdi { text-overflow: ellipsis }
@media (48rem < width < 64rem) {
  .shell > header > nav svg, .account-menu .wide-only { display: none }
}
@media (width >= 64rem) {
  .brand { flex: none }
}

.place-heading { flex-wrap: nowrap; align-items: center; justify-content: start; gap: 1rem; font-size: 1.25rem }
.place-heading h1 { font-size: clamp(1.5rem, 4vw, 2.125rem); overflow-wrap: anywhere }
.place-heading p { font-size: 1rem }
.details { padding: 0; overflow: hidden; list-style: none }
.still-right { background: var(--tint); color: var(--primary-text) }
.still-right:hover { border-color: var(--primary) }
.quoted { padding: 0.625rem 0.875rem; border-radius: var(--radius); background: var(--muted); overflow-wrap: anywhere }

/* A quiet remark, with an icon before it. */
.aside { display: flex; gap: 0.5rem; color: var(--muted-foreground); font-size: 0.875rem; overflow-wrap: anywhere }
.aside > svg { flex: none; margin-top: 0.15em }
.aside b { color: var(--foreground) }

.new-place { width: 100%; max-width: 44rem; margin-inline: auto; gap: 1.5rem }
.value-input { display: grid; grid-template-columns: minmax(0, 1fr); gap: 0.375rem }
.value-input > * { margin: 0 }
.value-input[hidden] { display: none }

/* Signing in */
.sign-in { width: 100%; max-width: 24rem; margin-inline: auto }
.signed-out { visibility: hidden }
.sign-in-again { width: 26rem; border: 0; background: none; box-shadow: none }
.sign-in-again[open] { display: grid; gap: 1rem }
.sign-in-again > .row { order: -1 }
.sign-in-again::backdrop { background: var(--background) }
fieldset[name=code] { display: contents }
.sign-in-dialog { width: 24rem; padding: 0; border: 0 }
.sign-in-dialog .ghost { position: absolute; inset-block-start: 0.5rem; inset-inline-end: 0.5rem }
.sign-in-dialog .card { margin: 0; border: 0 }
