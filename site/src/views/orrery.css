.orrery { display: block; width: 100%; max-height: 20rem; overflow: visible }
.track { fill: none; stroke: var(--planet); opacity: 0.5 }
.body { fill: var(--planet); stroke: var(--planet); stroke-width: 1.5; transition: fill 0.15s }
.body.crossing { fill: #0a0d22 }
.time { fill: var(--starlight); font: 14px var(--font-heading); text-anchor: middle }

@media (forced-colors: active) {
  .track { opacity: 1 }
  .sun { stroke: CanvasText }
}
