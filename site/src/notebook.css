.notebook { width: min(56rem, 100vw - 1rem); max-width: none; max-height: 88dvh; margin-top: 6dvh; color: var(--cream); background: #121a34; border: 1px solid var(--hairline) }

p { margin-block: 0.75rem; color: var(--mist) }
ol { margin: 0; padding-inline-start: 1.2rem; font: 1.05rem / 1.4 var(--font-heading) }
ol li { margin-block: 0.75rem }

.two-pages { display: grid; grid-template-columns: repeat(auto-fit, minmax(min(19rem, 100%), 1fr)); gap: 0 2.5rem }
.three-pages { display: grid; grid-template-columns: repeat(auto-fit, minmax(14rem, 1fr)); align-items: start; gap: 1rem }
.strengths { display: grid; grid-template-columns: 1fr; gap: 0.5rem; margin-block: 0.75rem }
.tally { margin-block: 0 1rem }

.unknown { --tone: var(--hairline) }
.unknown span { display: grid; place-items: center; color: var(--mist); background: none; font: 2rem var(--font-heading) }

@media (max-width: 400px) {
  .notebook { padding-inline: 0.75rem }
}
