@import "stet/look";

@palette { color: #ffd98a; gray: cool }

:root {
  --font-size: 14px;
  --glass: rgb(13 18 32 / 0.96);
  --edge: 1px solid rgb(133 146 184 / 0.28);
  --lamplight: #ffe2a8;
  --caution: #ffb020;
  --alarm: #ff6675;
}

html, body { margin: 0; height: 100%; overflow: hidden; background: #0b1220; }
canvas { position: fixed; inset: 0; width: 100%; height: 100%; touch-action: none; }
canvas.tool-look { cursor: pointer; }
canvas.tool-draw, canvas.tool-erase { cursor: crosshair; }
.no-gpu { position: fixed; inset: 45% 0 auto; text-align: center; }

/* The six stickers, as picture/inks.stet has them. One is as large as the text around it. */
.sticker { display: inline-block; flex: none; width: 1.15em; height: 1.15em; vertical-align: -0.2em; background: var(--ink); clip-path: var(--shape); }
.sticker-red { --ink: #ff4d5e; --shape: circle(47%); }
.sticker-orange { --ink: #ff9a2e; --shape: polygon(50% 2%, 100% 92%, 0 92%); }
.sticker-yellow { --ink: #ffe44d; --shape: polygon(50% 0, 68% 27%, 100% 37%, 79% 62%, 81% 96%, 50% 83%, 19% 96%, 21% 62%, 0 37%, 32% 27%); }
.sticker-green { --ink: #3ddc84; --shape: inset(8%); }
.sticker-blue { --ink: #3fb0ff; --shape: polygon(27% 0, 73% 0, 73% 27%, 100% 27%, 100% 73%, 73% 73%, 73% 100%, 27% 100%, 27% 73%, 0 73%, 0 27%, 27% 27%); }
.sticker-violet { --ink: #b87bff; --shape: polygon(25% 6%, 75% 6%, 100% 50%, 75% 94%, 25% 94%, 0 50%); }

/* picture/camera.stet keeps what it frames clear of the panel, so its constants have to match this
   width and margin, and the three figures for a narrow window below. */
.panel {
  position: fixed; top: 12px; right: 12px; width: 340px; max-height: calc(100% - 130px); overflow: auto;
  display: flex; flex-direction: column; gap: 12px; padding: 16px;
  background: var(--glass); border: var(--edge); border-radius: 14px;
}
.panel .close { position: absolute; top: 8px; right: 8px; }
.panel h2 { margin: 0 32px 2px 0; font-size: 17px; color: var(--lamplight); }
.panel p { margin: 0; }

@media (max-width: 800px) {
  .panel { inset: auto 8px 68px; width: auto; max-height: 35%; }
}

.panel table { font-size: 13px; }
.panel :is(th, td) { height: auto; padding: 3px 5px; background: none; }
.panel tr:has(.row-link):hover td, .panel tr:has([aria-haspopup]):is(:hover, :has([aria-expanded="true"])) td { background: var(--row-background); }

dialog, .toast, .floating-panel, [role="menu"] { background: #141a2c; }
[role="menuitem"][aria-disabled="true"] { color: var(--foreground); opacity: 1; }
.toasts { --toasts-inset: 116px auto auto 12px; }
