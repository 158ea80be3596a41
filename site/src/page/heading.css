header {
  position: fixed; top: 12px; left: 12px; padding: 10px 16px 12px;
  display: grid; grid-template-columns: auto 1fr; gap: 6px 10px; align-items: center;
  background: var(--glass); border: var(--edge); border-radius: 14px; pointer-events: none;
}
.six { display: grid; grid-template-columns: repeat(3, auto); gap: 2px; font-size: 11px; }
h1 { margin: 0; font-size: 17px; color: var(--lamplight); }
dl { grid-column: 1 / -1; display: flex; justify-content: space-between; gap: 16px; margin: 0; }
dl > div { display: flex; flex-direction: column-reverse; }
dt { font-size: 11px; line-height: 1.2; color: var(--muted-foreground); }
dd { margin: 0; font-size: 17px; line-height: 1.3; font-weight: 600; font-variant-numeric: tabular-nums; }
dd small { font-size: 11px; font-weight: 400; color: var(--muted-foreground); }
.rerouted dd { color: var(--caution); }
.refused dd { color: var(--alarm); }

@media (max-width: 800px) {
  header { right: 12px; }
  .minor { display: none; }
}
