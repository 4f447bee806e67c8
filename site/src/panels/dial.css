.dial { display: grid; gap: 0.45rem; }
.asked { color: var(--quiet); }
label { color: var(--quiet); font-weight: normal; }
.switches { display: flex; flex-wrap: wrap; justify-content: space-between; gap: 0.45rem; }
.cold :checked { background-color: #9fd8ff; }
.segmented { display: flex; width: 100%; }
.segmented button { flex: 1; }

/* A rate of zero is a third of the way along, and the track is marked there. */
.slider {
  appearance: none;
  width: 100%;
  height: 1.5rem;
  background:
    linear-gradient(var(--silver) 0 0) 33.33% 50% / 2px 100% no-repeat,
    linear-gradient(90deg, #5b8cff, #39445a 33%, var(--gold) 65%, #ff5a4a) 0 50% / 100% 8px no-repeat;
  cursor: grab;
}

.slider::-webkit-slider-runnable-track { height: 22px; background: none; }
.slider::-moz-range-track { background: none; }
.slider::-webkit-slider-thumb { appearance: none; width: 22px; height: 22px; margin: 0; border: 3px solid var(--panel); border-radius: 50%; background: white; }
.slider::-moz-range-thumb { width: 16px; height: 16px; border: 3px solid var(--panel); border-radius: 50%; background: white; }
