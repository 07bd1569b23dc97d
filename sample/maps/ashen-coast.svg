<svg xmlns="http://www.w3.org/2000/svg" viewBox="0 0 200 100">
<!--
requires: timelines/third-age
-->
<rect width="200" height="100" fill="#efe6d0"/>
<path d="M0 60 Q50 20 100 55 T200 40" fill="none" stroke="#457" stroke-dasharray="4"/>
<text x="70" y="80" font-size="8">Dry Harbor</text>
</svg>
