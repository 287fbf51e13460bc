.suggestions { display: grid; grid-auto-flow: column; grid-auto-columns: 1fr; gap: .625rem }

.suggestions button {
  display: grid;
  align-content: start;
  justify-content: start;
  justify-items: start;
  gap: 0;
  padding: .625rem .875rem;
  border: 1px solid var(--border);
  border-radius: var(--radius);
  background: var(--card);
  white-space: normal;
  overflow-wrap: anywhere;
  text-align: start;
}

.suggestions button:hover { border-color: var(--primary) }
.suggestions button[aria-pressed=true] { border-color: var(--primary); background: var(--tint) }
.suggestions small { color: var(--primary-text); font-weight: 600 }
.fixes { font-weight: 400 }
.suggestions span, .bill { color: var(--muted-foreground) }

@media (max-width: 40rem) {
  .suggestions { grid-auto-flow: row }
  .suggestions button { padding: .5rem; font-size: .8rem }
}
