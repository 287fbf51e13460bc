.workbench {
  display: grid;
  grid-template: "controls banner" auto "controls details" 1fr / 21rem minmax(0, 1fr);
  align-items: start;
  gap: 1.25rem 1.75rem;
}

.banner-area { grid-area: banner }
.controls { grid-area: controls }
.controls > .primary { width: 100% }
.details { grid-area: details; --gap: 1.5rem }
.saved-offer { display: grid; justify-items: start; gap: .125rem }
.saved-offer small { color: var(--muted-foreground) }

@media (max-width: 66rem) {
  .workbench { display: flex; flex-direction: column; align-items: stretch }
}

/* On a narrow screen the count stays in view under the top bar, to show what each tick does. In a
   short window it would leave no room for the controls. */
@media (max-width: 66rem) and (min-height: 500px) {
  .banner-area { position: sticky; top: 3.25rem; z-index: 2 }
}
