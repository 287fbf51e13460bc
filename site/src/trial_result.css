.night {
  display: flex;
  align-items: center;
  gap: 1.5rem;
  padding: 1.25rem 1.5rem;
  border-radius: calc(var(--radius) * 1.4);
  background: var(--night);
  color: #f6f3ea;
}

/* With the padding, this is under 300 pixels. Only a long list of unpriced fixes has to give way. */
.words { flex: 1; display: flex; flex-direction: column; max-height: 15.5rem }
.unpriced { overflow-y: auto }

.count { margin: 0 0 .375rem; font: 1.3rem/1.25 var(--font-heading) }
.count strong { color: var(--lamp); font-size: 3.25rem; line-height: 1 }
.cost { margin: 0; color: #c5d6cd }
.total, .total strong { color: #f6f3ea }
.building { max-width: 8.6rem }

.suggestions { display: grid; grid-auto-flow: column; grid-auto-columns: 1fr; gap: .625rem }

.suggestions button {
  display: grid;
  align-content: start;
  justify-content: start;
  justify-items: start;
  gap: 0;
  padding: .625rem .875rem;
  border: 1px solid var(--border);
  border-radius: var(--radius);
  background: var(--card);
  white-space: normal;
  overflow-wrap: anywhere;
  text-align: start;
}

.suggestions button:hover { border-color: var(--primary) }
.suggestions button[aria-pressed=true] { border-color: var(--primary); background: var(--tint) }
.suggestions small { color: var(--primary-text); font-weight: 600 }
.fixes { font-weight: 400 }
.suggestions span, .bill { color: var(--muted-foreground) }

/* Here the verdict stays in view, so a long list mustn't cover the screen. */
@media (max-width: 66rem) {
  .unpriced { max-height: 4.5em }
}

@media (max-width: 40rem) {
  .night { padding: .625rem .875rem }
  .count { margin: 0; font-size: .95rem }
  .count strong { font-size: 1.75rem }
  .cost { font-size: .8rem }
  .building { display: none }
  .suggestions { grid-auto-flow: row }
  .suggestions button { padding: .5rem; font-size: .8rem }
}
