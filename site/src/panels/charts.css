.charts { display: flex; flex-wrap: wrap; gap: 0.5rem; padding-inline: 1.25%; }
section { flex: 1 1 11rem; display: flex; flex-direction: column; padding: 0.5rem 0.9rem 0.8rem; border-radius: 0.7rem; background: var(--panel); }
.fullness { --apparent: var(--gauge); --real: var(--gold); }
.rate { --apparent: #a9b6cc; --real: #62f5dc; }

section > header { flex-wrap: wrap; justify-content: start; gap: 0 0.5rem; }
h2 { width: 100%; }
span { font-size: 0.85rem; }
span::before { content: "— "; font-weight: 900; }
.apparent { color: var(--apparent); }
.real { color: var(--real); }

.plot { position: relative; flex: 1; min-height: 4.6rem; margin: 0.5rem 0 0 2.3rem; }
small { position: absolute; top: 0; right: calc(100% + 0.35rem); translate: 0 -50%; color: var(--quiet); font-size: 0.72rem; }
svg { position: absolute; width: 100%; height: 100%; overflow: visible; }
line, polyline { fill: none; vector-effect: non-scaling-stroke; }
line { stroke: var(--rule); }
polyline { stroke: currentColor; stroke-width: 2; stroke-linejoin: round; }
polygon { fill: var(--apparent); opacity: 0.13; }
