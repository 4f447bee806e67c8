/* The percentages here follow the positions in picture/layout.stet. */
.stage { position: relative; container-type: inline-size; }

.on-wire {
  position: absolute;
  top: 2.5cqw;
  left: 50%;
  translate: -50% -50%;
  display: flex;
  justify-content: center;
  align-items: center;
  gap: 0.4em;
  width: 12em;
  padding-block: 0.2em;
  border: 1px solid var(--rule);
  border-radius: 1em;
  background: var(--panel);
  color: var(--quiet);
  font-size: clamp(11px, 1.7cqw, 15px);
  pointer-events: none;
}

.on-wire.live { border-color: #8a6d2a; color: #ffe9a8; }
.no-gpu { position: absolute; inset: 45% 0 auto; text-align: center; }

#brush-keys {
  position: absolute;
  bottom: 2.5em;
  left: 50%;
  translate: -50%;
  width: max-content;
  max-width: 95%;
  padding: 0.1rem 0.5rem;
  border-radius: 0.4rem;
  background: #0a0e16dd;
  pointer-events: none;
}

figcaption { position: relative; margin: 0; color: var(--quiet); font-size: clamp(9px, 1.5cqw, 14px); }
figcaption span { white-space: nowrap; }
.legend { display: flex; flex-wrap: wrap; gap: 0 1.2em; width: 71%; margin-left: 3.1%; }
.legend > span { display: flex; align-items: center; gap: 0.5em; }
.legend i { width: 1.1em; height: 0.6em; border-radius: 3px; }
.legend .whiskers { background: repeating-linear-gradient(100deg, var(--silver) 0 2px, transparent 2px 4px); }
.legend .crust { background: var(--crust); }
.legend .fill { width: 14cqw; background: linear-gradient(90deg, #565b66 6%, #2f5fd6 28% 33%, #d2372f 52% 58%, #ffbe32 88%); }
.separator-label, .cathode-label { position: absolute; top: 0; }
.separator-label { right: 16.5%; }
.cathode-label { left: 90%; translate: -50%; }

@container (max-width: 480px) {
  .legend > span:first-child { width: 100%; }
}

.cursor {
  position: absolute;
  aspect-ratio: 1;
  translate: -50% -50%;
  border: 1.5px solid #fffc;
  border-radius: 50%;
  box-shadow: 0 0 0 1px #0008;
  pointer-events: none;
}

.cursor p {
  padding: 0.1rem 0.5rem;
  border-radius: 0.4rem;
  background: #0a0e16dd;
  font-size: 0.85rem;
  white-space: nowrap;
}
