.workbench {
  display: grid;
  grid-template: "controls verdict" auto "controls details" 1fr / 21rem minmax(0, 1fr);
  align-items: start;
  gap: 1.25rem 1.75rem;
}

.verdict { grid-area: verdict }
.controls { grid-area: controls }
.controls > .primary { width: 100% }
.details { grid-area: details; --gap: 1.5rem }
.saved-offer { display: grid; justify-items: start; gap: .125rem }
.saved-offer small { color: var(--muted-foreground) }

/* On a phone the count stays in view, so that each tick shows what it does. */
@media (max-width: 56rem) {
  .workbench { display: flex; flex-direction: column; align-items: stretch }
  .verdict { position: sticky; top: .25rem; z-index: 2 }
}
