<style>
text { font-family: Georgia, 'DejaVu Serif', serif; fill: #2b2622 }
.paper { fill: #fdfbf6 }
.ground { fill: #f1ede2; stroke: #fdfbf6; stroke-width: 0.5 }
.halo, .outline { fill: none; stroke-linejoin: round }
.halo { stroke: #fdfbf6; stroke-width: 4 }
.outline { stroke: #2b2622; stroke-width: 1.8 }
</style>
