.choices { display: flex; flex-wrap: wrap; gap: 0.5rem }

@media (width < 48rem) {
  .choices > button { flex: 1 1 auto; min-height: 2.75rem }
}
