.rent { display: grid; gap: .25rem }
input[type=range] { width: 100% }
.ends { display: flex; justify-content: space-between; color: var(--muted-foreground) }

fieldset { display: grid; gap: .125rem; margin: 0; padding: 0; border: 0 }
legend { margin-bottom: .25rem; padding: 0; font-size: inherit; font-weight: 500 }

/* This sits across from the legend, so the list doesn't move when it arrives. */
.copy { display: flex; justify-content: end; align-items: end; height: 0; translate: 0 -.25rem }

.fix { display: grid; margin-inline: -.5rem; border-radius: var(--radius) }

.fix label {
  display: flex;
  align-items: center;
  gap: .625rem;
  width: auto;
  padding: .3rem .5rem;
  cursor: pointer;
}

/* These line up with the fix's name. */
.price, .fix > small { justify-self: start; margin: -.25rem .5rem .3rem 2.125rem }
.price { font-size: .875em; white-space: normal; text-align: start }

.fix:hover { background: var(--muted) }
.fix:has(:checked) { background: var(--tint) }
.two-lines { flex: 1; line-height: 1.3; overflow-wrap: anywhere }
