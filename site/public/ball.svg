<svg xmlns="http://www.w3.org/2000/svg" viewBox="-50 -50 100 100">
  <!-- A takraw ball is woven from six hoops of rattan: one round its edge, and five across it. -->
  <defs>
    <clipPath id="ball"><circle r="48"/></clipPath>
    <g id="hoop" fill="none">
      <path d="M-52 6 A66 66 0 0 1 52 6" stroke="#7a4a12" stroke-width="14"/>
      <path d="M-52 6 A66 66 0 0 1 52 6" stroke="#eab54e" stroke-width="12"/>
      <path d="M-52 6 A66 66 0 0 1 52 6" stroke="#b97f24" stroke-width="4.6"/>
      <path d="M-52 6 A66 66 0 0 1 52 6" stroke="#f5cd78" stroke-width="3.2"/>
    </g>
    <clipPath id="tuck"><path d="M0 0 L0 -60 L60 -60 L60 -20 Z"/></clipPath>
  </defs>
  <g clip-path="url(#ball)">
    <circle r="48" fill="#4a2c0a"/>
    <circle r="45" fill="none" stroke="#d19a37" stroke-width="7"/>
    <use href="#hoop"/>
    <use href="#hoop" transform="rotate(72)"/>
    <use href="#hoop" transform="rotate(144)"/>
    <use href="#hoop" transform="rotate(216)"/>
    <use href="#hoop" transform="rotate(288)"/>
    <g clip-path="url(#tuck)" transform="rotate(-72)"><use href="#hoop" transform="rotate(72)"/></g>
  </g>
  <circle r="48" fill="none" stroke="#7a4a12" stroke-width="1.5"/>
</svg>
