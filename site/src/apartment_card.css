.card { position: relative; margin: 0; padding: 0; overflow: hidden }
.card:hover { border-color: var(--primary) }

.facade {
  display: flex;
  align-items: center;
  min-height: 4.25rem;
  padding: 1rem 1.25rem;
  background: var(--night);
  color: #c5d6cd;
}

.about { display: grid; gap: .875rem; padding: 1rem 1.25rem 1.25rem; overflow-wrap: anywhere }
.progress { display: grid; justify-items: start; gap: .375rem }

h2 { font: 600 1.25rem/1.25 var(--font-heading) }
h2 a { color: inherit; text-decoration: none }

/* The link covers its whole card. */
h2 a::after { content: ""; position: absolute; inset: 0 }
