main {
  display: grid;
  grid-template-columns: repeat(auto-fit, minmax(min(26rem, 100%), 1fr));
  min-height: 100dvh;
}

.pitch, .door {
  display: grid;
  align-content: center;
  gap: 1rem;
  padding: clamp(1.25rem, 6vw, 5rem);
}

.pitch { background: var(--night); color: #f6f3ea }
p { margin: 0 }
.name { font: 600 clamp(1.9rem, 4vw, 3.25rem)/1.1 var(--font-heading) }
.lead { color: var(--lamp); font-size: 1.15rem }

ol { display: grid; gap: .625rem; margin: .5rem 0 0; padding: 0; color: #c5d6cd }
li { display: flex; align-items: center; gap: .75rem; margin: 0 }

.house { display: grid; grid-template-columns: repeat(6, 2rem); gap: .625rem; margin-bottom: 1rem }
.house span { height: 2.75rem; border-radius: 1rem 1rem .2rem .2rem; background: #ffffff1f }
.house .lit { background: var(--lamp); box-shadow: 0 0 1.25rem #ffcf6b80 }

@media (max-width: 40rem) {
  .house, ol { display: none }
}
