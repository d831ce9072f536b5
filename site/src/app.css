main {
  display: flex;
  flex-direction: column;
  gap: 1rem;
  max-width: 82rem;
  margin-inline: auto;
  padding: 1.1rem clamp(0.75rem, 2.5vw, 2rem) 3rem;
}

header { display: flex; flex-wrap: wrap; align-items: center; justify-content: space-between; gap: 0.5rem 2rem }
h1 { font-size: clamp(1.7rem, 4vw, 2.2rem); font-weight: 600; line-height: 1.1 }
h1 em { color: var(--gain) }

.counter { display: grid; grid-template-columns: minmax(0, 4fr) minmax(0, 7fr); gap: 1rem 1.5rem }

@media (max-width: 66rem) {
  .counter { grid-template-columns: minmax(0, 1fr) }
}
