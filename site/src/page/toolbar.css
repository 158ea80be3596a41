footer {
  position: fixed; inset: auto 12px 12px; display: flex; flex-wrap: wrap; justify-content: center;
  gap: 8px; pointer-events: none;
}
.bar {
  display: flex; align-items: center; gap: 4px; padding: 6px; pointer-events: auto;
  background: var(--glass); border: var(--edge); border-radius: 14px;
}
select { width: auto; }
button[aria-pressed="true"] { background: var(--lamplight); color: #10141f; }
.yours { position: relative; }
.short { display: none; }
.count {
  position: absolute; top: -9px; right: 0; min-width: 18px; padding: 0 5px; border-radius: 9px;
  font-size: 12px; line-height: 18px; font-weight: 700; background: var(--caution); color: #10141f;
}
.divider { width: 0; height: 20px; border-left: var(--edge); }
.hint { flex-basis: 100%; max-width: none; margin: 0; font-size: 13px; text-align: center; }
.hint span { display: inline-block; padding: 3px 12px; background: var(--glass); border-radius: 12px; }

/* On a narrow window the panel takes their place, but the tools stay in reach. */
@media (max-width: 800px) { .crowded :is(.hint, .clock) { display: none; } }

@media (max-width: 600px) { .long { display: none; } .short { display: inline; } }

@media (max-width: 520px) {
  footer { inset: auto 4px 8px; gap: 6px; }
  .bar { gap: 0; padding: 4px; }
  .bar button:not(.icon) { flex-direction: column; gap: 0; height: auto; padding: 4px 10px; font-size: 12px; }
}
