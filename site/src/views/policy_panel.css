fieldset { display: grid; flex: 1; align-content: space-between; gap: 0.5rem; min-width: 0; margin: 0; padding: 0; border: 0 }
fieldset button { flex: 1 1 auto; font-size: 0.85rem }
