@import "stet/look";

@palette { color: #f5c566; gray: cool }

:root {
  --font-heading: "Iowan Old Style", "Palatino Linotype", Palatino, Georgia, serif;
  --radius: 0.7rem;
  --holds: #13795b;
  --breaks: #cf3340;
  --gold: #f5c566;
}

@media (prefers-reduced-motion: reduce) {
  * { animation-duration: 0s !important; animation-delay: 0s !important; transition: none !important; }
}
