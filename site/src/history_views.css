.chart {
  /* The height of one percentage point. */
  --point: calc(100% / (var(--highest) - var(--lowest)));
  display: flex;
  height: 11rem;
  padding-block: 2rem .75rem;
  border: 1px solid var(--border);
  border-radius: var(--radius);
  background: var(--card);
}

.chart + small { display: block; margin-block: .25rem 1.5rem }
.chart > div { position: relative; flex: 1 }

.chart > div::before {
  content: "";
  position: absolute;
  inset-inline: 0;
  bottom: calc((var(--driest) - var(--lowest)) * var(--point));
  height: max(2px, (var(--wettest) - var(--driest)) * var(--point));
  background: color-mix(in srgb, var(--balanced) 22%, transparent);
}

.chart span {
  position: absolute;
  inset-inline: 0;
  bottom: calc((var(--moisture) - var(--lowest)) * var(--point) - .3rem);
  display: grid;
  justify-items: center;
  font-size: .75rem;
}

.chart span::after { content: ""; width: .6rem; height: .6rem; border-radius: 50%; background: currentColor }

@media (max-width: 40rem) {
  .chart > div:nth-last-child(n + 8) { display: none }
}
