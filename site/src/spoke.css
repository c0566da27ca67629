/* It keeps its room when there's no spoke to show, so that the buttons below it stay put. */
.spoke { display: none; height: 44px }

@media (max-width: 600px) {
  .spoke { display: block }
}

.rings { display: flex; height: 100%; border-radius: 22px; background: linear-gradient(#a87840, #7d5124) }

button { flex: 1; min-width: 0; display: grid; grid-template-columns: 100%; place-items: center; border-radius: 22px; touch-action: manipulation }
button:disabled { opacity: 0.45 }

span { display: grid; place-items: center; width: min(100% - 6px, 34px); aspect-ratio: 1; border-radius: 50% }
button:enabled span { outline: 1.5px dashed #fff0cd; outline-offset: 1px }
button.aimed span { outline: 3px solid white; outline-offset: 0 }
button.picked span { outline: 3px solid var(--picked); outline-offset: 0 }

.enamel { border: 1.5px solid #2a1706; background: var(--note); color: var(--on-note); font-weight: 700; line-height: 1 }
.dimple { background: radial-gradient(#321a06 2.5px, transparent 3.5px) }
.boss { background: #24160c; color: var(--brass) }
