.legend { display: flex; flex-wrap: wrap; gap: 0.1rem 1rem; margin: 0; padding: 0; list-style: none; }
li { display: flex; align-items: center; gap: 0.45rem; margin: 0; font-size: 0.9rem; }
.name { max-width: 10rem; overflow: hidden; text-overflow: ellipsis; white-space: nowrap; }
.stroke { width: 1.1rem; border-top: 2.5px solid var(--trace); }
.dashed { border-top: 1.5px dashed var(--foreground); }

/* This always takes the same room, or a dip that appeared in a drag could push the chart down. */
.version { min-width: 7.5rem; }
.absent { visibility: hidden; }
