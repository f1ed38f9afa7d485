.protection h2 { font-size: 1.05rem; line-height: 1.7rem; }
label { margin-top: 0.35rem; }
