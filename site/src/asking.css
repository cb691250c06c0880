.questions { display: grid; grid-template-columns: minmax(0, 1fr); gap: 0.75rem }
.question {
  display: grid;
  grid-template-columns: minmax(0, 1fr);
  gap: 0.625rem;
  padding: 0.875rem;
  border: 1px solid var(--primary);
  border-radius: var(--radius);
  background: var(--card);
}
.wordings, .answers { display: flex; flex-wrap: wrap; gap: 0.5rem }
.wordings > div { flex: 1 1 12rem; min-width: 0 }
.wordings p { font-size: 1.125rem }
h2:focus { outline: none }

@media (width < 48rem) {
  .answers > button { flex: 1 1 auto; min-height: 2.75rem }
}
