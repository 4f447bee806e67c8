.gauges { display: grid; gap: 0.5rem; }
.meter { display: grid; grid-template-columns: auto 1fr auto; align-items: baseline; gap: 0.1rem 0.6rem; }
.says { --level: var(--gauge); }
.inside { --level: var(--gold); }
strong { grid-column: 3; color: var(--level); font-size: 1.5rem; line-height: 1.2; }
.slip { color: #ff9a8a; font-weight: 600; }
.health { color: var(--quiet); font-weight: 600; white-space: nowrap; }
.health.worn { color: #d9ae78; }

/* Each bar is shaped like the battery on a phone's screen. */
.cell {
  position: relative;
  grid-column: 1 / -1;
  height: 1.35rem;
  margin-right: 5px;
  border: 2px solid #56637a;
  border-radius: 6px;
}

.cell::after { content: ""; position: absolute; inset: 25% -7px 25% auto; width: 4px; border-radius: 0 3px 3px 0; background: #56637a; }
.cell > div { position: absolute; inset: 0 auto 0 0; border-block: 2px solid var(--panel); border-radius: 4px; transition: width 0.1s linear; }
.level { background: var(--level); }
.ghost-level { background: repeating-linear-gradient(135deg, #ff9a8a99 0 3px, transparent 3px 7px); }
.cell > .lost { inset: 0 0 0 auto; border-radius: 0 4px 4px 0; background: repeating-linear-gradient(135deg, var(--crust) 0 3px, #5c462d 3px 5px); }
