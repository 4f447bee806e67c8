.shares { display: flex; height: 0.6rem; margin-block: 0.4rem; overflow: hidden; border-radius: 3px; }
.in-graphite { background: var(--gold); }
.in-metal { background: var(--silver); }
.in-liquid { background: #1f9aa3; }
.in-cathode { background: #7a62c4; }
.in-dead { background: var(--crust); }

dl { display: block; margin: 0; font-size: 0.85rem; }
dl > div { display: flex; justify-content: space-between; }
dt, dd { margin: 0; color: var(--quiet); font-size: inherit; }
i { display: inline-block; width: 0.6rem; height: 0.6rem; margin-right: 0.45rem; border-radius: 2px; }
.total { margin-top: 0.15rem; padding-top: 0.15rem; border-top: 1px solid var(--rule); }
.total > * { color: inherit; font-weight: 600; }
