.scene { position: absolute; inset: 0; width: 100%; height: 100% }

.speck { fill: #dfe7ff; animation: twinkle 4s ease-in-out infinite alternate }
.beam { fill: #cfdcff; opacity: 0.04; transition: opacity 0.4s }
.beam.on { opacity: 0.16 }
.star { transition: filter 0.15s }
.star.dimmed { filter: brightness(0.85) }
.silhouette { fill: #0a0d22; animation: cross 0.7s linear both }
.cloud { fill: #69718f; opacity: 0; translate: 50px 0; transition: opacity 0.2s, translate 0.3s }
.cloud.here { opacity: 0.97; translate: 0 0 }

@keyframes twinkle { to { opacity: 0.25 } }
@keyframes cross { from { translate: -38px 0 } to { translate: 38px 0 } }
