@import "stet/look";
@palette { color: #ffc933; gray: cool }

html, body { margin: 0; height: 100%; }
main { display: grid; height: 100dvh; }

.map { position: relative; overflow: hidden; }
.map canvas { position: absolute; inset: 0; width: 100%; height: 100%; touch-action: none; }
.no-gpu { position: absolute; inset: 40% 1rem auto; text-align: center; }
