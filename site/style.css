@import "stet/look";

/* The green of a painted front door, on warm paper. */
@palette { color: #1f6148; gray: warm }

:root {
  --font-heading: "Iowan Old Style", "Palatino Linotype", Palatino, Charter, Georgia, serif;
  --radius: 10px;
  --night: #16352b;
  --lamp: #ffcf6b;
  --tint: color-mix(in oklab, var(--primary) 10%, transparent);
}

.shell nav .badge { background: var(--lamp); color: var(--night); font-weight: 600 }
.short-form { max-width: 28rem }
.long-form { width: 100%; max-width: 48rem; margin-inline: auto }
.tags { display: flex; flex-wrap: wrap; gap: .25rem }
.tags .badge { white-space: normal; overflow-wrap: anywhere }
.description { display: block; white-space: normal; overflow-wrap: anywhere }
.two-lines { display: grid }
.two-lines small { color: var(--muted-foreground); font-weight: 400 }
dialog [role=combobox] { width: 100% }
.dollar-field { white-space: nowrap }
.card > .alert { margin-block: 0 }

/* A line of short facts, with dots between them. */
.facts { overflow-wrap: anywhere }
.facts > * + *::before { content: " · "; color: var(--muted-foreground) }

.sign-in { width: 100%; max-width: 24rem; margin-inline: auto }
.signed-out { visibility: hidden }
.sign-in-again { width: 26rem; border: 0; background: none; box-shadow: none }
.sign-in-again[open] { display: grid; gap: 1rem }
.sign-in-again > .row { order: -1 }
.sign-in-again::backdrop { background: var(--background) }
fieldset[name=code] { display: contents }
