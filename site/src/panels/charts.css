.charts { display: grid; grid-template-columns: repeat(auto-fit, minmax(17rem, 1fr)); gap: 0.5rem; padding-inline: 1.25%; }
section { padding: 0.5rem 0.9rem 0.8rem; border-radius: 0.7rem; background: var(--panel); }
.fullness { --apparent: var(--gauge); --real: var(--gold); }
.rate { --apparent: #a9b6cc; --real: #62f5dc; }

h2 { margin-right: auto; }
span { font-size: 0.85rem; }
span::before { content: "— "; font-weight: 900; }
.apparent { color: var(--apparent); }
.real { color: var(--real); }

.plot { position: relative; margin: 0.5rem 0 0 2.3rem; }
small { position: absolute; top: 0; right: calc(100% + 0.35rem); translate: 0 -50%; color: var(--quiet); font-size: 0.72rem; }
svg { display: block; width: 100%; height: 4.6rem; overflow: visible; }
line, polyline { fill: none; vector-effect: non-scaling-stroke; }
line { stroke: var(--rule); }
polyline { stroke: currentColor; stroke-width: 2; stroke-linejoin: round; }
polygon { fill: var(--apparent); opacity: 0.13; }
