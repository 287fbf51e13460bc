.apartments {
  display: grid;
  grid-template-columns: repeat(auto-fill, minmax(min(20rem, 100%), 1fr));
  gap: 1rem;
  padding: 0;
  list-style: none;
}

.card { position: relative; display: flex; flex-direction: column; gap: 1rem; margin: 0 }
.card:hover { border-color: var(--primary) }
h2 { font-size: 1.3rem; overflow-wrap: anywhere }
h2 a { color: inherit; text-decoration: none }

/* The link covers its whole card. */
h2 a::after { content: ""; position: absolute; inset: 0 }

input[type=search] { width: 12rem }
