.depths { gap: 0.4rem }
.depths > header { align-items: center }
footer { display: flex; flex-wrap: wrap; align-items: baseline; justify-content: space-between; column-gap: 1rem }
.hint { color: var(--muted-foreground) }

.comparison { display: flex; gap: 1rem 3rem }
.gauge { position: relative; flex: 2; align-self: start; margin-inline-end: 4.6rem; padding-top: 1.1rem }
:global(.by-hand) .gauge { margin-inline-end: 6rem }
.band rect { fill: var(--planet); opacity: 0.2 }
.band text { fill: var(--planet); font-size: 0.78rem }

.plumbs { position: absolute; inset: 0; display: flex }

/* Each dip hangs from the line of steady light, under the date of its night. */
.plumb {
  display: flex;
  flex: 0 1 2.6rem;
  flex-direction: column;
  align-items: center;
  justify-content: start;
  gap: 0;
  min-width: 0;
  height: 100%;
  padding: 0;
  color: var(--muted-foreground);
  font-size: 0.7rem;
  line-height: 1.1rem;
}

.plumb:hover { background: #ffffff12 }
.plumb i { position: relative; flex: none; width: 2px; background: var(--planet); transition: height 0.3s }

.plumb i::after {
  content: "";
  position: absolute;
  bottom: -5px;
  left: -4px;
  box-sizing: border-box;
  width: 10px;
  height: 10px;
  border: 2px solid var(--planet);
  border-radius: 50%;
  background: var(--planet);
}

.plumb.unlabelled { --planet: var(--unlabelled) }
.unsure i::after, .unlabelled i::after { background: var(--card) }

@media (max-width: 60rem) {
  .comparison { flex-direction: column }
  .gauge { align-self: stretch }
}

@media (forced-colors: active) {
  .band rect { fill-opacity: 0.15; stroke: var(--planet); opacity: 1 }
  .plumb { border: none }
  .plumb i { forced-color-adjust: none }
}
