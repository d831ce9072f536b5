/* It stays in sight however the page is scrolled. */
.prompt { position: fixed; inset: 0.75rem 0.75rem auto; z-index: 20; display: flex; justify-content: center; pointer-events: none }

.waiting { pointer-events: auto; padding: 0.6rem 1rem; border: 1px solid var(--gain); border-radius: var(--radius); background: var(--gain-wash); box-shadow: 0 4px 16px #0003; text-align: center }
ul { display: flex; flex-wrap: wrap; justify-content: center; gap: 0.2rem 0.9rem; margin: 0.3rem 0 0; padding: 0; font-size: 0.85rem; list-style: none }
li { margin: 0 }
