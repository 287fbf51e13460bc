.banner {
  display: flex;
  align-items: center;
  gap: 1.5rem;
  padding: 1.25rem 1.5rem;
  border-radius: calc(var(--radius) * 1.4);
  background: var(--night);
  color: #f6f3ea;
}

/* With the padding, this is under 300 pixels. Only a long list of unpriced fixes has to give way. */
.words { flex: 1; display: flex; flex-direction: column; max-height: 15.5rem }
.unpriced { overflow-y: auto }

.count { margin: 0 0 .375rem; font: 1.3rem/1.25 var(--font-heading) }
.count strong { color: var(--lamp); font-size: 3.25rem; line-height: 1 }
.cost { margin: 0; color: #c5d6cd }
.total, .total strong { color: #f6f3ea }
.building { max-width: 8.6rem }

/* Here the banner stays in view, so a long list mustn't cover the screen. */
@media (max-width: 66rem) {
  .unpriced { max-height: 4.5em }
}

@media (max-width: 40rem) {
  .banner { padding: .625rem .875rem }
  .count { margin: 0; font-size: .95rem }
  .count strong { font-size: 1.75rem }
  .cost { font-size: .8rem }
  .building { display: none }
}
