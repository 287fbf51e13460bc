hgroup { margin-bottom: .625rem }
ul { margin: 0; padding: 0; list-style: none }

.visitor {
  display: grid;
  grid-template-columns: 5.75rem minmax(0, 1fr) minmax(0, 1.2fr) 6.5rem;
  align-items: center;
  gap: .25rem .875rem;
  margin: 0;
  padding: .5rem .625rem;
  border-top: 1px solid var(--border);
  transition: background-color .25s;
}

.won { background: var(--tint) }
.standing { justify-self: end; white-space: nowrap }
.wont-do { display: block; line-height: 1.3; white-space: normal; text-align: end }

.yes {
  display: flex;
  align-items: center;
  gap: .25rem;
  color: var(--primary-text);
  font-weight: 600;
}

.limit {
  display: flex;
  align-items: center;
  align-self: stretch;
  gap: .625rem;
  --ink: var(--muted-foreground);
}

.is-within { --ink: var(--primary-text) }
.number { min-width: 3.25rem }
.track { position: relative; display: flex; flex: 1; align-items: center; align-self: stretch }
.reach { position: relative; z-index: 1; height: 2px; background: var(--ink) }

.reach::after {
  content: "";
  position: absolute;
  inset: -4px -5px auto auto;
  width: 10px;
  height: 10px;
  border-radius: 50%;
  background: var(--ink);
}

/* It reaches into the row's padding, so that the rows' lines join into one. */
.rent-line {
  position: absolute;
  inset-block: calc(-.5rem - 1px);
  width: 2px;
  margin-left: -1px;
  background: #d99a1c;
}

@media (max-width: 40rem) {
  .visitor { grid-template-columns: 6.5rem minmax(0, 1fr) }
  .standing { grid-area: 2 / 1; justify-self: start }
  .wont-do { text-align: start }
  .rent-line { inset-block: .5rem }
}
