@import "stet/look";
@palette { color: #e0a040; gray: warm }

html, body { margin: 0; height: 100%; overflow: hidden; background: #0f0b14; }
main { display: flex; flex-direction: column; height: 100dvh; }

.stage { position: relative; flex: 1; min-height: 0; }
.stage canvas { position: absolute; inset: 0; width: 100%; height: 100%; touch-action: none; }
.stage .alert { position: absolute; top: 40%; left: 50%; translate: -50%; }
