.gauge { display: flex; flex-wrap: wrap; justify-content: space-between; row-gap: .5rem }

.track {
  position: relative;
  width: 100%;
  height: .625rem;
  border-radius: 1rem;
  background: linear-gradient(
    to right,
    color-mix(in srgb, var(--dry) 45%, transparent) var(--driest),
    var(--balanced) var(--driest) var(--wettest),
    color-mix(in srgb, var(--wet) 45%, transparent) var(--wettest)
  );
}

.needle {
  position: absolute;
  inset-block: -.3rem;
  width: 4px;
  translate: -50%;
  border-radius: 2px;
  background: var(--foreground);
  outline: 2px solid var(--card);
  transition: left .3s;
}

.reading { display: flex; justify-content: space-between; align-items: end; gap: 1rem }
.reading strong { font: 600 2rem/1.15 var(--font-heading) }
.reading p { margin: 0; white-space: nowrap }

.ground { display: flex; flex-wrap: wrap; justify-content: space-between; column-gap: 1rem; margin: 0 }

.heap { flex: 0 1 7.5rem; min-width: 0; height: auto }
.heap .full { fill: var(--muted); stroke: var(--input); stroke-width: .75; stroke-dasharray: 2 2 }
.heap .held { fill: var(--soil) }
