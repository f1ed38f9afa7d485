<style>
@page { margin: 16mm; }

body {
  max-width: 700px;
  margin: 2rem auto;
  padding-inline: 1rem;
  background: #fff;
  color: #14232b;
  font: 13px/1.4 system-ui, sans-serif;
  font-variant-numeric: tabular-nums;
}

h1 { margin: 0; font-size: 26px; line-height: 1.2; }
h2 { margin: 1.75rem 0 0.6rem; padding-bottom: 0.2rem; border-bottom: 2px solid #0b7285; font-size: 18px; }
h3 { margin: 1.1rem 0 0.3rem; font-size: 14px; }
h2, h3 { break-after: avoid; }
p { margin: 0.4rem 0; }
.kind, dt, th { color: #4b5d66; }
.verdict { font-size: 15px; font-weight: 700; }
.passed { color: #15753c; }
.failed { color: #b3232a; font-weight: 700; }

dl { display: grid; grid-template-columns: repeat(4, 1fr); gap: 0.5rem 1rem; margin: 0; }
dd { margin: 0; font-weight: 600; }

table { width: 100%; border-collapse: collapse; font-size: 12px; }
table.moves { width: 50%; }
th, td { padding: 0.2rem 0.7rem 0.2rem 0; border-bottom: 1px solid #d3dbdf; text-align: start; vertical-align: top; }
th { border-color: #4b5d66; vertical-align: bottom; }
td { white-space: nowrap; }
td.words { white-space: normal; }
h1, .verdict, .typed { white-space: pre-wrap; overflow-wrap: anywhere; }
td.typed { min-width: 4.5rem; }
tr, dl, figure, footer { break-inside: avoid; }

figure { margin: 0; }
svg { display: block; width: 100%; font-size: 12px; }
text { fill: #4b5d66; text-anchor: middle; }
.y-label, .unit { text-anchor: end; }
.minor { stroke: #e8edef; }
.major { stroke: #b9c5cb; }
polyline { fill: none; stroke-linejoin: round; }
.profile { stroke: #0b7285; stroke-width: 2.5; }
.other { stroke: #14232b; stroke-width: 1.25; stroke-dasharray: 4 3; }
.leader { stroke: #7d8d95; }
.depth { fill: #14232b; stroke: #fff; stroke-width: 3; paint-order: stroke; font-weight: 600; }
figcaption { display: flex; justify-content: center; gap: 1.5rem; font-size: 12px; }
figcaption p::before { content: ""; display: inline-block; width: 1.5rem; margin-inline-end: 0.4rem; vertical-align: middle; }
.solid::before { border-top: 2.5px solid #0b7285; }
.dashed::before { border-top: 1.5px dashed; }

.signing { display: grid; grid-template-columns: 2fr 2fr 1fr; gap: 1.5rem; margin-top: 3.5rem; }
.signing span { padding-top: 0.2rem; border-top: 1px solid; }

@media print {
  body { max-width: none; margin: 0; padding: 0; }
  .axis { break-before: page; }
}
</style>
