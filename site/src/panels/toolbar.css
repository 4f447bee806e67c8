.tools { display: flex; flex-wrap: wrap; align-items: center; gap: 0.4rem 0.7rem; padding-inline: 1.25%; }
label { display: flex; align-items: center; gap: 0.5rem; color: var(--quiet); font-weight: normal; }
.slider { width: 6rem; }
.push { margin-left: auto; }
