.exception { display: flex; flex-wrap: wrap; align-items: start; justify-content: space-between; gap: 0.6rem 1.5rem; margin: 0; padding: 0.7rem 1rem; border: 1px solid var(--rule); border-radius: 0.6rem }
fieldset { display: grid; gap: 0.2rem; margin: 0; padding: 0; border: 0 }
legend { margin-block-end: 0.3rem; padding: 0; font-size: inherit; font-weight: 600 }
