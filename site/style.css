@import "stet/look";
@palette { color: #e0a040; gray: warm }

html, body { margin: 0; height: 100%; overflow: hidden; background: #0f0b14; }
main { background: none; display: flex; flex-direction: column; height: 100dvh; }

.stage { position: relative; flex: 1; min-height: 0; anchor-name: --stage; }
.stage canvas { position: absolute; inset: 0; width: 100%; height: 100%; touch-action: none; }
.stage .alert { position: absolute; top: 40%; left: 50%; translate: -50%; }
.stage canvas { cursor: crosshair; }
.stage canvas.tool-look { cursor: grab; }

footer { padding: 4px 16px 10px; justify-content: center; --gap: 8px; }
footer .hint { flex: 1 1 12rem; margin: 0 8px; font-size: 0.85rem; line-height: 1.2; }
footer [aria-pressed="true"] { color: #1a1206; background: #e8b560; }

/* The list of toasts is laid over the wall, and nothing in it can get out onto the controls. */
.toasts { position-anchor: --stage; --toasts-inset: anchor(top) 0 anchor(bottom) 0; width: auto; height: auto; margin: auto 0 0; padding: 0 1rem 0.5rem; display: flex; flex-direction: column; justify-content: end; align-items: end; overflow: clip; container-type: size; pointer-events: none; }
.toast { flex: none; width: min(21rem, 100%); pointer-events: auto; }
:root:has([role="menu"]) .toasts { visibility: hidden; }

/* A low wall only has room for the newest, on one line. */
@container (max-height: 15rem) {
  .toast { width: auto; }
  .toast:not(:first-child) { display: none; }
}

header { display: flex; flex-wrap: wrap; align-items: center; gap: 6px 20px; padding: 10px 16px 4px; }
header hgroup { flex: 0 1 26rem; min-width: 0; gap: 0; }
h1 { margin: 0; font: italic 600 1.3rem/1.2 Georgia, serif; color: #f3cd8a; text-shadow: 0 0 18px #e0904080; white-space: nowrap; }
.counters { display: flex; flex-wrap: wrap; gap: 0 0.9em; margin: 0; font-size: 0.75rem; white-space: nowrap; }
.mine svg { display: inline; width: 0.95em; height: 0.95em; margin-right: 0.25em; vertical-align: -0.12em; color: white; stroke-width: 3; }
.counters b { color: var(--foreground); font-variant-numeric: tabular-nums; }

.deck-rose { --deck: #f5486f; }
.deck-amber { --deck: #f5a827; }
.deck-mint { --deck: #3fe58d; }
.deck-azure { --deck: #35a0f5; }
.deck-violet { --deck: #b068fa; }

.strips { flex: 1 1 30rem; min-width: 0; display: grid; grid-template-columns: repeat(5, minmax(0, 11.5rem)); justify-content: end; gap: 8px; }
.strip { display: block; padding: 0; overflow: hidden; border: 2px solid var(--deck); border-radius: 4px; background: #eadfc6; color: #1a1206; text-align: center; }
.strip > * { display: block; padding: 0 4px; overflow: hidden; text-overflow: ellipsis; white-space: nowrap; }
.strip b { font: 700 0.8rem/1.7 "Courier New", monospace; }
.strip small { background: var(--deck); color: inherit; font-size: 0.68rem; line-height: 1.4; }
.strip .mine { margin-right: 4px; padding: 0 1px 0 4px; border-radius: 3px; background: #1a1206; color: white; white-space: pre; }
.strip[aria-pressed="true"] { box-shadow: 0 0 16px 1px var(--deck); }
.strips:has([aria-pressed="true"]) .strip:not([aria-pressed="true"]) { opacity: 0.5; }

.stage .notice { position: absolute; top: 14px; left: 50%; translate: -50%; margin: 0; padding: 4px 14px; border: 1px solid #e8b56080; border-radius: 1rem; background: #0f0b14e6; font-size: 0.85rem; pointer-events: none; }
.stage .caption { position: absolute; bottom: 16px; left: 50%; translate: -50%; width: min(34rem, 92%); margin: 0; padding: 8px 16px; border: 1px solid #e8b56080; border-radius: 8px; background: #0f0b14e6; font-size: 0.9rem; text-align: center; pointer-events: none; }
.caption b { display: block; font: italic 600 1.05rem/1.4 Georgia, serif; color: #f3cd8a; }

.crosshair { position: absolute; inset: 0; overflow: hidden; opacity: 0; outline-offset: -2px; pointer-events: none; }
.crosshair:focus { opacity: 1; }
.crosshair span { position: absolute; width: 12px; height: 12px; translate: -50% -50%; border: 2px solid white; border-radius: 50%; box-shadow: 0 0 0 2px #0f0b14; }
.stage .crosshair .notice { top: auto; bottom: 4px; width: max-content; max-width: 90%; }

@media (max-width: 640px), (max-width: 1270px) and (min-height: 500px) {
  footer .hint { flex-basis: 100%; order: -1; text-align: center; }
}

@media (max-width: 640px) {
  .strips { gap: 4px; }
  .strip b { font-size: 0.65rem; }
  .strip small:has(.mine) { text-overflow: clip; }
  .strip .mine { display: inline-block; width: 100%; padding: 0; }
  .counters { column-gap: 0.6em; }
  footer .hint { min-height: 2lh; }
  footer .segmented svg { display: none; }
  .stage .notice { width: 90%; }
}
