.axis-fields { display: flex; flex-wrap: wrap; gap: 0.5rem 1.5rem; margin-bottom: 0.75rem; }
label { white-space: nowrap; }
input { width: 13rem; }
