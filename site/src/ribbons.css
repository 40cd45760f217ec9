.ribbon { color: var(--word-color); animation: appear 0.4s 0.2s backwards; }

text {
  fill: white;
  font-weight: 700;
  letter-spacing: 0.3em;
  text-anchor: middle;
}

@keyframes appear {
  from { opacity: 0; }
}
