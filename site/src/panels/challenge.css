.challenge { display: grid; gap: 0.3rem; }
p { min-height: 2.8em; color: var(--quiet); line-height: 1.4; }
strong { color: var(--silver); font-size: 1.15rem; }
ul { display: flex; justify-content: space-between; margin: 0; padding: 0; color: var(--quiet); font-size: 0.8rem; list-style: none; }
li { margin: 0; }
.won { font-weight: 600; }
.bronze.won { color: #e0925c; }
.silver.won, .best { color: var(--silver); }
.gold.won { color: var(--gold); }
