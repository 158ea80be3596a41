.ends { display: grid; grid-template-columns: 7.5em 1fr; gap: 8px; }
.state { display: flex; align-items: center; justify-content: space-between; gap: 8px; }
.stickers { display: flex; flex-wrap: wrap; gap: 5px; }
.stack { --gap: 10px; }
.stack:empty { display: none; }
.rerouted { color: var(--caution); }
.refused { color: var(--alarm); }
