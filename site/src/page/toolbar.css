footer {
  position: fixed; inset: auto 12px 12px; display: flex; flex-wrap: wrap; justify-content: center;
  gap: 8px; pointer-events: none;
}
.bar {
  display: flex; align-items: center; gap: 4px; padding: 6px; pointer-events: auto;
  background: var(--glass); border: var(--edge); border-radius: 14px;
}
select { width: auto; }
button[aria-pressed="true"] { background: var(--lamplight); color: #10141f; }
