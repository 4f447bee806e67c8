.wear { flex: 2.5 1 20.5rem; display: grid; grid-template: auto 1fr / minmax(0, 1fr) minmax(10.5rem, min-content); gap: 0.2rem 0.9rem; padding: 0.5rem 0.9rem; border-radius: 0.7rem; background: var(--panel); }
header { grid-column: 1 / -1; }
header > span { margin-right: auto; color: var(--quiet); font-size: 0.85rem; }
.cycle { margin-right: auto; color: var(--line); }

.line-0 { --line: #62f5dc; }
.line-1 { --line: #ff9a8a; }
.line-2 { --line: #8fb0ff; }
.line-3 { --line: #ffd970; }

/* The height has room for three labels, so that the picture doesn't jump as they arrive. */
.plot { position: relative; min-height: 5.1rem; margin: 0.4rem 0 1.3rem 2.3rem; }
small { position: absolute; color: var(--quiet); font-size: 0.72rem; }
.level { top: 0; right: calc(100% + 0.45rem); translate: 0 -50%; }
.count { top: calc(100% + 0.25rem); translate: -50%; }
svg { position: absolute; width: 100%; height: 100%; overflow: visible; }
line, polyline, path { fill: none; vector-effect: non-scaling-stroke; }
line { stroke: var(--rule); }
g { stroke: var(--line); stroke-linecap: round; stroke-linejoin: round; }
polyline { stroke-width: 2; }
path { stroke-width: 6; }

p, ul { align-self: center; margin: 0; padding: 0; color: var(--quiet); font-size: 0.8rem; line-height: 1.25; }
ul { display: grid; gap: 0.3rem; }
li { display: grid; margin: 0; padding-left: 0.45rem; border-left: 3px solid var(--line); white-space: nowrap; }
b { color: var(--line); font-weight: 600; }
