:root {
  --paper: #f3ead2;
  --silver: #d5e2f7;
  --night: #0b1322;
}

html, body {
  margin: 0;
  height: 100%;
  overflow: hidden;
  font: 17px/1.4 "Iowan Old Style", "Palatino Linotype", Palatino, Georgia, serif;
  color: var(--paper);
  background: var(--night);
}

canvas {
  position: fixed;
  inset: 0;
  width: 100%;
  height: 100%;
  touch-action: none;
  cursor: crosshair;
}

button {
  position: fixed;
  top: 1.4rem;
  right: 1.4rem;
  min-width: 5.4rem;
  padding: 0.45rem 0.9rem;
  font: inherit;
  font-size: 0.9rem;
  color: inherit;
  background: rgb(11 19 34 / 0.7);
  border: 1px solid rgb(243 234 210 / 0.45);
  cursor: pointer;
}

button:hover { background: var(--night); }

.notice { position: fixed; inset: 45% 1rem auto; text-align: center; }
