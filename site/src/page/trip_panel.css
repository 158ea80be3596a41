.suitcase {
  position: relative; flex: none; width: 200px; height: 128px; margin: 18px auto 4px;
  border-radius: 16px; perspective: 400px; box-shadow: inset 0 0 0 4px #0003, 0 6px 14px #0008;
  background: linear-gradient(90deg, #0000 14%, #0004 0 21%, #0000 0 79%, #0004 0 86%, #0000 0), #8a5a3c;
}
.suitcase::before {
  content: ""; position: absolute; left: 35%; right: 35%; bottom: 100%; height: 16px;
  border: 5px solid #5e3c28; border-bottom: 0; border-radius: 10px 10px 0 0;
}
.layer {
  position: absolute; display: flex; translate: -50% -50%; font-size: 42px; transform-origin: 0 0;
  filter: drop-shadow(1.5px 1.5px 0 #fff) drop-shadow(-1.5px -1.5px 0 #fff) drop-shadow(0 2px 2px #0009);
  animation: paste 0.3s;
}
.layer.peeled { animation: peel 0.55s ease-in both, paste 0.3s forwards; }

@keyframes peel {
  60% { opacity: 1; }
  to { transform: translate(-30px, -24px) rotate3d(-1, 1, 0, 150deg); opacity: 0; }
}
@keyframes paste {
  from { transform: scale(1.5); opacity: 0; }
  to { transform: none; opacity: 1; }
}

ol { margin: 0; padding: 0; list-style: none; }
li { display: flex; align-items: center; gap: 8px; margin: 0; padding: 3px 0; animation: uncover 0.4s both; }
li small { margin-left: auto; color: var(--muted-foreground); font-variant-numeric: tabular-nums; }

@keyframes uncover { from { opacity: 0.12; } }

@media (max-width: 800px) { .suitcase { display: none; } }
@media (prefers-reduced-motion: reduce) { .layer, .layer.peeled, li { animation: none; } }
