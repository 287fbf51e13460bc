.other { display: grid; gap: .375rem }

/* The first option is just what was typed, for Enter to take. Nobody needs to be shown it again. */
.other :global([role=option]):has(.as-typed) { display: none }

fieldset { margin: 0; padding: 0; border: 0 }
legend { margin-bottom: .375rem; padding: 0; font-size: inherit; font-weight: 500 }

/* Each tick is large enough for a thumb. */
.ticks { display: grid; grid-template-columns: repeat(auto-fill, minmax(9.25rem, 1fr)); gap: .5rem }

.ticks label {
  width: auto;
  min-height: 2.75rem;
  align-content: center;
  padding: .375rem .625rem;
  border: 1px solid var(--border);
  border-radius: var(--radius);
  cursor: pointer;
}

.ticks label:has(:checked) { border-color: var(--primary); background: var(--tint) }
