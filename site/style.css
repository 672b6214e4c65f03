@import "stet/look";
@palette { color: #3cc4e0; gray: cool }

:root { --radius: 10px; --font-heading: "Iowan Old Style", Palatino, Georgia, serif; }
html, body { height: 100%; overflow: hidden; background: #071618; }
canvas { position: fixed; inset: 0; width: 100%; height: 100%; touch-action: none; cursor: crosshair; }

.panel {
  border: 1px solid rgb(255 255 255 / 0.1);
  border-radius: 14px;
  background: rgb(5 18 22 / 0.72);
  backdrop-filter: blur(10px);
}

.notice { position: fixed; inset: 40% 1rem auto; text-align: center; }

/* The strip along the bottom lets touches through to the water, except on the toolbar itself. */
main > footer {
  position: fixed;
  inset: auto 0 0.75rem;
  display: grid;
  gap: 0.4rem;
  justify-items: center;
  pointer-events: none;
  user-select: none;
}

.hint {
  margin: 0 1rem;
  padding: 0.1rem 0.7rem;
  border-radius: 1rem;
  background: rgb(5 18 22 / 0.55);
  font-size: 0.85rem;
  text-align: center;
}
.toolbar { display: flex; gap: 0.25rem; align-items: center; padding: 0.35rem; pointer-events: auto; }
.toolbar [aria-pressed="true"] { color: var(--primary-text); }

@media (max-width: 480px) {
  .toolbar { gap: 0; }
  .toolbar .segmented svg { display: none; }
}
