article > header {
  display: flex;
  align-items: center;
  gap: 0.75rem;
  margin: 0;
  padding: 0.875rem 1.25rem;
  border-bottom: 1px solid var(--border);
  overflow-wrap: anywhere;
}
article > ul { margin: 0; padding: 0 }
h2 a { color: inherit; text-decoration: none }
h2 a:hover { text-decoration: underline }
