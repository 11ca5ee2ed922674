.trial-list { width: min(34rem, 100vw - 1rem); max-width: none; max-height: 94dvh; color: var(--cream); background: #121a34; border: 1px solid var(--hairline) }

h3 { font-size: 1.3rem; line-height: 1.2 }
ul { margin: 0.5rem 0 0; padding: 0 }
li { display: grid; grid-template-columns: 1fr auto; gap: 0.1rem 0.75rem; align-items: center; margin: 0; padding-block: 0.6rem; border-top: 1px solid var(--hairline) }
li button { grid-area: 1 / 2 / 3 }
li button:disabled { color: var(--mist); background: none; border-color: var(--hairline) }
p { grid-column: 1 / -1; color: var(--mist); line-height: 1.35 }
.times { grid-column: 1; color: var(--gold); font-size: 0.85rem }
.missing { color: var(--rust) }

@media (max-width: 640px), (max-height: 500px) {
  .trial-list { --heading-size: 1.3rem; padding: 0.5rem 0.75rem; font-size: 0.8rem }
  h3 { font-size: 1.1rem }
  ul { margin-top: 0.2rem }
  li { padding-block: 0.35rem }
}
