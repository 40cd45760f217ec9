<svg xmlns="http://www.w3.org/2000/svg" viewBox="-44 -62 88 88">
  <circle cy="-18" r="44" fill="#4d669f"/>
  <path d="M-16-34H16V-16Q13 8 0 9Q-13 8-16-16Z" fill="#281810"/>
  <ellipse rx="9" ry="7" fill="#b9a58c"/>
  <path id="horn" d="M1-39C13-43 21-36 23-25C24-15 31-12 37-26C38-7 19-4 16-21C14-29 8-29 1-28Z" fill="#f0e2c0"/>
  <use href="#horn" transform="scale(-1 1)"/>
</svg>
