.group { display: grid; grid-template-columns: minmax(0, 1fr); gap: 0.75rem; overflow-wrap: anywhere }
.group > header { display: block; margin: 0 }
.group > footer { margin: 0 }
h3 { margin: 0 }
ol { margin: 0; padding: 0; list-style: none }
li { margin: 0; padding-block: 0.5rem; border-top: 1px solid var(--border) }
label { display: flex; align-items: baseline; gap: 0.75rem; padding-block: 0.25rem; font-weight: normal }
label > input { flex: none; width: 1.125rem; height: 1.125rem; margin: 0 }
.wording { min-width: 0; font-size: 1.125rem }
.about, .ties { margin-inline-start: 1.875rem; font-size: 0.875rem }
.ties { display: flex; flex-wrap: wrap; gap: 0.375rem }
.ties > span { display: inline; margin-top: 0.375rem; white-space: normal }
