@import "stet/look";
@palette { color: #ffc933; gray: cool }

html, body { margin: 0; height: 100%; }
main { display: grid; grid-template-rows: 1fr auto; height: 100dvh; }

.map { position: relative; overflow: hidden; }
.map canvas { position: absolute; inset: 0; width: 100%; height: 100%; touch-action: none; }
.no-gpu { position: absolute; inset: 40% 1rem auto; text-align: center; }

.timeline { display: grid; grid-template-columns: auto 1fr; gap: 1.25rem; padding: 0.6rem 1.5rem 0.6rem 1rem; }
.transport { display: grid; align-content: center; justify-items: center; gap: 0.3rem; }
.time { margin: 0; font-size: 2rem; font-weight: 650; font-variant-numeric: tabular-nums; }
.chart input { width: 100%; }

.label { position: absolute; translate: 0 -50%; margin: 0; padding: 0.05rem 0.45rem; border-radius: 0.4rem; background: #0d1026d0; font-size: 0.78rem; white-space: nowrap; pointer-events: none; }
.yellow { color: #ffc520; }
.level-elementary { color: #4fd69c; }
.level-middle { color: #4db4ff; }
.level-high { color: #ff6b5e; }
