.offer-line {
  display: flex;
  flex-wrap: wrap;
  align-items: baseline;
  justify-content: space-between;
  gap: .25rem 1rem;
  max-width: none;
  margin: 0;
  padding: .625rem .875rem;
  border-radius: var(--radius);
  background: var(--tint);
}

ul { margin-block: 0 }
li { flex-wrap: wrap }
.briefing { flex: 1 1 16rem; display: grid; gap: .125rem; overflow-wrap: anywhere }
.note { font-style: italic; white-space: pre-line }
.buttons { flex: none; max-width: 100%; --gap: .5rem }
.attempt { color: light-dark(#8a5a00, var(--lamp)); font-weight: 600 }
.sign { background: var(--tint); color: var(--primary-text) }
