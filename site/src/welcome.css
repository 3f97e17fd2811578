.welcome {
  display: grid;
  grid-template-columns: repeat(auto-fit, minmax(min(20rem, 100%), 1fr));
  place-content: center;
  align-items: center;
  gap: 2rem 3rem;
  max-width: 56rem;
  min-height: 100dvh;
  margin-inline: auto;
  padding: 1.5rem;
}

h1 { font-size: clamp(1.75rem, 5vw, 2.75rem); line-height: 1.1 }
p { font-size: 1.0625rem }
svg { width: min(15rem, 40vw); height: auto }
.soil { fill: var(--soil) }
.dry { fill: var(--dry) }
.sprout { fill: var(--balanced) }
