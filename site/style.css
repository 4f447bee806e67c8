body { margin: 0; color: white; background: #0a0e16; }
canvas { display: block; width: 100%; aspect-ratio: 160 / 92; }
