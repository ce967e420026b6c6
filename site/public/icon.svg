<svg xmlns="http://www.w3.org/2000/svg" viewBox="-38 -38 76 76">
  <path fill="#9c2f36" d="M-22 -18 a15 15 0 0 1 24 -8 a15 15 0 0 1 24 14 a15 15 0 0 1 -2 28 a15 15 0 0 1 -26 9 a15 15 0 0 1 -24 -14 a16 16 0 0 1 4 -29Z"/>
  <text y="16" fill="#f8f1e1" font-family="Georgia, serif" font-size="46" font-weight="700" text-anchor="middle">?</text>
</svg>
