.progress { position: fixed; top: 0.75rem; left: 0.75rem; width: 20rem; font-size: 0.85rem; pointer-events: none }
.progress header { display: flex; align-items: baseline; justify-content: space-between }
.progress h2 { font-size: 1.25rem }
.progress p { color: var(--mist); font-variant-numeric: tabular-nums }
.progress dl { display: grid; grid-template-columns: 1fr; gap: 0.1rem 1rem; margin: 0.4rem 0 }
.fold { display: none }
.passes { display: flex; gap: 1.2em; margin: 0 0 0.2em; padding: 0; color: var(--mist); list-style: none }
.passes li { display: flex; align-items: center; gap: 0.3em; margin: 0 }
.passes .passed { color: var(--weed) }
.goal { font-style: italic }
p.unsaved { color: var(--rust) }

.bar { display: grid; grid-template-columns: 8.6em 1fr; align-items: center; gap: 0 }
.bar dt { color: var(--cream); font-size: inherit; white-space: nowrap }
.bar dd { display: grid; grid-template-columns: 1fr 2.1em; align-items: center; margin: 0; text-align: end }
.track { position: relative; height: 6px; background: var(--hairline); border-radius: 3px }
.fill { display: block; height: 100%; background: var(--gold); border-radius: inherit; transition: width 0.5s }
.reached .fill { background: var(--weed) }
.vice .fill { background: var(--rust) }
.notch { position: absolute; top: -3px; width: 2px; height: 12px; background: var(--cream) }

.advice { font: 1.15rem / 1.3 var(--font-heading) }

.meters { display: grid; grid-template-columns: 1fr 7.25rem; align-items: center; gap: 0.6rem; min-height: 2rem; user-select: none }
.attention { display: grid; gap: 0.15rem; font-size: 0.85rem; font-weight: 600; line-height: 1.2; font-variant-numeric: tabular-nums; white-space: nowrap }
.attention .fill { transition: none }

.gauge { position: relative; display: flex; min-width: 0; font-size: 0.68rem; line-height: 1.25rem; letter-spacing: 0.06em; text-transform: uppercase }
.gauge span { white-space: nowrap; transition: background-color 0.15s }
.gauge span:nth-child(1) { background: #232c48; border-radius: 10px 0 0 10px }
.gauge span:nth-child(2) { background: #4a4030 }
.gauge span:nth-child(3) { background: #472a38; border-radius: 0 10px 10px 0 }
.gauge.pressed span:nth-child(2) { background: #8a6a24 }
.gauge.afraid span:nth-child(3) { background: #b23f36 }
.gauge i { position: absolute; inset-block: -4px; width: 4px; margin-left: -2px; background: var(--cream); border-radius: 2px; transition: left 0.12s }

@media (max-width: 640px) {
  .progress { top: 0.5rem; left: 0.5rem; width: min(20rem, 100vw - 4.5rem); padding: 0.5rem 0.75rem; font-size: 0.78rem }
  .advice { display: grid; align-items: center; min-height: 2.6em; font-size: 1.05rem }
}

@media (max-width: 400px) {
  .meters { grid-template-columns: 1fr 6.25rem }
  .attention { font-size: 0.78rem }
  .gauge { font-size: 0.6rem; letter-spacing: 0 }
}

@media (max-height: 580px) {
  .progress { top: 0.4rem; left: 0.4rem; width: 15.5rem; padding: 0.3rem 0.6rem; font-size: 0.65rem; line-height: 1.2 }
  .progress h2 { font-size: 0.9rem }
  .progress dl { margin: 0.1rem 0 }
}

@media (max-height: 500px) {
  .advice { min-height: 0; font-size: 0.95rem; line-height: 1.15 }
  .meters { min-height: 1.9rem }
}

/* The picture moves whenever the controls grow, so where advice often takes two lines it keeps them. */
@media (max-height: 500px) and (max-width: 480px) {
  .advice { min-height: 2.3em }
}

@media (max-height: 440px) {
  .progress header, .progress dl { margin-right: 2.15rem }
  .fold { display: grid; place-content: center; position: absolute; top: 0.2rem; right: 0.2rem; width: 2.1rem; min-height: 2.1rem; padding: 0; font-size: 1rem; border-radius: 11px; pointer-events: auto }
  .folded .bar:not(:first-child), .folded .passes, .folded .goal { display: none }
}
