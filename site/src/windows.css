.windows { display: flex; flex-wrap: wrap; gap: .375rem }

.window {
  display: grid;
  place-items: end center;
  width: 1.4rem;
  height: 1.85rem;
  border-radius: .7rem .7rem .125rem .125rem;
  background: #ffffff1f;
  color: #c5d6cd;
  font-size: .68rem;
  transition: background-color .25s, box-shadow .25s;
}

.lit {
  background: var(--lamp);
  box-shadow: 0 0 .75rem #ffcf6b80;
  color: var(--night);
  font-weight: 600;
}

.shuttered {
  background: repeating-linear-gradient(#ffffff24 0 2px, transparent 2px 5px);
  color: transparent;
}

/* These are too small for their numbers. */
.shrunk { display: grid; grid-template-columns: repeat(var(--columns), 1fr); gap: 0; width: 8.5rem }
.shrunk .window { width: 80%; height: auto; aspect-ratio: 1.4 / 1.85; margin: 10%; font-size: 0 }
