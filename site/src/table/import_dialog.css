h2, p { margin: 0; }
textarea { height: 12rem; field-sizing: fixed; font-family: ui-monospace, monospace; }
.reading { min-height: 3em; }
