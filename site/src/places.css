#places { position: absolute; inset: 0; }

button {
  position: absolute;
  width: 13%;
  height: 13%;
  min-height: 0;
  border-radius: 50%;
  background: none;
  translate: -50% -50%;
  cursor: grab;
  touch-action: none;
  -webkit-tap-highlight-color: transparent;
}

button:disabled { cursor: default; touch-action: auto; }
button:focus-visible, button.target { outline: 3px dashed #24386b; outline-offset: 0; }

@media (hover: hover) {
  button:enabled:hover { box-shadow: 0 0 0 2px #24386b55; }
}
