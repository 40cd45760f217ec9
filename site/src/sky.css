svg {
  position: fixed;
  inset: 0;
  z-index: -1;
  width: 100%;
  height: 100%;
  background: linear-gradient(#070d24, #182a58);
}

.sunrise { transition: opacity 2.5s; }
