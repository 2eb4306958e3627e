<svg xmlns='http://www.w3.org/2000/svg' width='520' height='587' viewBox='0 0 520 587'>
<style>
text { font-family: Georgia, 'DejaVu Serif', serif; fill: #2b2622 }
.paper { fill: #fdfbf6 }
.ground { fill: #f1ede2; stroke: #fdfbf6; stroke-width: 0.5 }
.halo, .outline { fill: none; stroke-linejoin: round }
.halo { stroke: #fdfbf6; stroke-width: 4 }
.outline { stroke: #2b2622; stroke-width: 1.8 }
.leader-halo { stroke: #fdfbf6; stroke-width: 3 }
.leader { stroke: #2b2622; stroke-width: 1.2 }
.note, .label { fill: #655d54 }
.label { font-size: 11px; text-anchor: middle }
.rule { fill: #ddd6c6 }
.sample { fill: #a9a193 }
.bar { fill: none; stroke: #655d54 }
.badge circle { fill: #2b2622; stroke: #fdfbf6 }
.badge text { fill: #fdfbf6; font: bold 10px sans-serif; text-anchor: middle }
</style>
<rect class='paper' width='520' height='587'/>
<g transform='translate(40 40)'>
<g transform='translate(0 0)'>
<g transform='translate(0 0)'>
<text class='title' y='28' font-size='28'>Elements in place names</text>
</g>
<g transform='translate(0 41.2)'>
<text class='body' y='13' font-size='13'>10 names in 2 hexagons, 150 m wide (0 with fewer than 5</text>
<text class='body' y='31.2' font-size='13'>names)</text>
</g>
</g>
<g transform='translate(0 95.6)'>
<rect class='rule' width='440' height='1'/>
</g>
<g transform='translate(0 113.6)'>
<g transform='translate(0 0)'>
<g transform='translate(0 0)'>
<g transform='translate(0 0)'>
<g transform='translate(0 0)'>
<text class='heading' y='22' font-size='22'>church</text>
</g>
<g transform='translate(0 30.8)'>
<text class='body' y='13' font-size='13'>5 of 10 names (50%)</text>
</g>
<g transform='translate(0 49)'>
<text class='note' y='12' font-size='12'>kil-, cill, -kirk</text>
</g>
</g>
</g>
<g transform='translate(0 67.8)'>
<g transform='translate(0 0)'>
<g transform='translate(0 24)'>
<g><title>5 of 5 names (100%)</title><path class='ground' d='M9.78 8.47L9.78 2.82L4.89 0L0 2.82L0 8.47L4.89 11.29Z'/><path d='M9.48 8.3L9.48 2.99L4.89 0.34L0.29 2.99L0.29 8.3L4.89 10.95Z' fill='#e2713d'/></g>
<g><title>0 of 5 names (0%)</title><path class='ground' d='M440 8.47L440 2.82L435.11 0L430.22 2.82L430.22 8.47L435.11 11.29Z'/><path d='M439.71 8.3L439.71 2.99L435.11 0.34L430.52 2.99L430.52 8.3L435.11 10.95Z' fill='#8fb0c4'/></g>
<path class='leader-halo' d='M6.2 0.76L9.71 -12.36'/>
<path class='halo' d='M9.78 8.47L9.78 2.82L4.89 0L0 2.82L0 8.47L4.89 11.29Z'/><path class='outline' d='M9.78 8.47L9.78 2.82L4.89 0L0 2.82L0 8.47L4.89 11.29Z'/>
<path class='leader' d='M6.2 0.76L9.71 -12.36'/>
<g class='badge' transform='translate(9.71 -12.36)'><circle r='8.5'/><text y='3.7'>1</text></g>
</g>
</g>
</g>
<g transform='translate(0 129.09)'>
<g transform='translate(0 0)'>
<rect x='0' y='16' width='87' height='10' fill='#8fb0c4'/>
<rect x='88' y='16' width='87' height='10' fill='#c3d3d8'/>
<text class='label' x='88' y='11'>25%</text>
<text class='label' x='88' y='39'>0.5×</text>
<rect x='176' y='16' width='87' height='10' fill='#f3dda4'/>
<text class='label' x='176' y='11'>50%</text>
<text class='label' x='176' y='39'>overall</text>
<rect x='264' y='16' width='87' height='10' fill='#f3ad5f'/>
<text class='label' x='264' y='11'>75%</text>
<text class='label' x='264' y='39'>1.5×</text>
<rect x='352' y='16' width='87' height='10' fill='#e2713d'/>
<text class='label' x='352' y='11'>100%</text>
<text class='label' x='352' y='39'>2×</text>
</g>
</g>
</g>
<g transform='translate(0 187.09)'>
<g transform='translate(0 0)'>
<g transform='translate(0 0)'>
<g transform='translate(0 0)'>
<g class='badge' transform='translate(9 9)'><circle r='8.5'/><text y='3.7'>1</text></g>
</g>
<g transform='translate(26 0)'>
<g transform='translate(0 0)'>
<text class='body' y='13' font-size='13'>5 of 5 names (100%), 2× the overall share</text>
</g>
<g transform='translate(0 18.2)'>
<text class='note' y='12' font-size='12'>such as Cill Dara, Falkirk, Kilbeg</text>
</g>
</g>
</g>
</g>
</g>
</g>
<g transform='translate(0 353.69)'>
<rect class='rule' width='440' height='1'/>
</g>
<g transform='translate(0 371.69)'>
<g transform='translate(0 0)'>
<g transform='translate(0 0)'>
<path class='sample' d='M57.06 7.05L57.06 4.68L55 3.49L52.94 4.68L52.94 7.05L55 8.24Z'/>
<text class='label' x='55' y='25.73'>1 name</text>
<path class='sample' d='M167.91 7.54L167.91 4.19L165 2.51L162.09 4.19L162.09 7.54L165 9.22Z'/>
<text class='label' x='165' y='25.73'>2 names</text>
<path class='sample' d='M279.6 8.52L279.6 3.21L275 0.56L270.4 3.21L270.4 8.52L275 11.17Z'/>
<text class='label' x='275' y='25.73'>5 or more</text>
</g>
<g transform='translate(0 41.73)'>
<path class='bar' d='M0 4V10H130.37V4'/><text class='note' x='138.37' y='11' font-size='12'>2 km</text>
</g>
</g>
<g transform='translate(0 67.73)'>
<text class='note' y='12' font-size='12'>A hexagon&#39;s area shows its number of names, and its color shows</text>
<text class='note' y='28.8' font-size='12'>the element&#39;s share of them. One with fewer than 5 names is pulled</text>
<text class='note' y='45.6' font-size='12'>toward its neighbors&#39; share. An outline marks connected hexagons</text>
<text class='note' y='62.4' font-size='12'>where the share is higher than chance is likely to make it.</text>
</g>
</g>
</g>
</svg>
