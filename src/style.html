<style>
text { font-family: Georgia, 'DejaVu Serif', serif; fill: #2b2622 }
.paper { fill: #fdfbf6 }
.ground { fill: #f1ede2; stroke: #fdfbf6; stroke-width: 0.5 }
.halo, .outline { fill: none; stroke-linejoin: round }
.halo { stroke: #fdfbf6; stroke-width: 4 }
.outline { stroke: #2b2622; stroke-width: 1.8 }
.leader-halo { stroke: #fdfbf6; stroke-width: 3 }
.leader { stroke: #2b2622; stroke-width: 1.2 }
.note, .label { fill: #655d54 }
.label { font-size: 11px; text-anchor: middle }
.rule { fill: #ddd6c6 }
.sample { fill: #a9a193 }
.bar { fill: none; stroke: #655d54 }
.badge circle { fill: #2b2622; stroke: #fdfbf6 }
.badge text { fill: #fdfbf6; font: bold 10px sans-serif; text-anchor: middle }
</style>
