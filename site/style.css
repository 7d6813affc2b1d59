@import "stet/look";
@palette { color: #e0a040; gray: warm }

html, body { margin: 0; height: 100%; overflow: hidden; background: #0f0b14; }
main { display: flex; flex-direction: column; height: 100dvh; }

.stage { position: relative; flex: 1; min-height: 0; }
.stage canvas { position: absolute; inset: 0; width: 100%; height: 100%; touch-action: none; }
.stage .alert { position: absolute; top: 40%; left: 50%; translate: -50%; }
.stage canvas { cursor: crosshair; }
.stage canvas.tool-look { cursor: grab; }

footer { padding: 4px 16px 10px; justify-content: center; --gap: 8px; }
footer select { width: auto; }
footer .hint { flex: 1 1 12rem; margin: 0 8px; font-size: 0.85rem; line-height: 1.2; }
footer [aria-pressed="true"] { color: #1a1206; background: #e8b560; }
.toasts { --toasts-inset: auto 1rem 4.5rem auto; }
