/* The height is fixed so that the panels below don't jump when the words change. */
.narrator { min-height: 8.2rem; align-content: start; }
h2 { color: var(--gold); font-size: 1.05rem; }
.alarm h2 { color: #ff9a8a; }
p { margin-top: 0.15rem; line-height: 1.4; }
