@import "stet/look";
@palette { color: #e8a33d; gray: warm }

:root {
  --font-size: 14px;
  --radius: 10px;
  --font-heading: "Iowan Old Style", "Palatino Linotype", Palatino, Georgia, serif;
  --cream: #fbeedb;
  --faint: #dcc5a8;
  --gold: #ffc15a;
  --edge: 14px;
}

html, body { height: 100%; overflow: hidden; background: #8f6247; }
canvas { position: fixed; inset: 0; width: 100%; height: 100%; touch-action: none; cursor: crosshair; }

.panel {
  color: var(--cream);
  background: rgb(44 27 20 / 0.86);
  border-radius: 14px;
  box-shadow: 0 2px 14px rgb(40 18 6 / 0.3);
  padding: 10px 14px;
}

.notice { position: fixed; inset: 50% auto auto 50%; translate: -50% -50%; }

/* The toolbar */

.toolbar {
  position: fixed;
  inset: auto auto var(--edge) 50%;
  translate: -50% 0;
  display: flex;
  align-items: center;
  gap: 2px;
  padding: 5px;
}

.toolbar button { color: var(--cream); }
.toolbar button[aria-pressed="true"] { color: #2c1b14; background: var(--gold); }
.toolbar .divider { width: 1px; height: 22px; margin: 0 5px; background: rgb(255 255 255 / 0.2); }
