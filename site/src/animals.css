.letter {
  fill: #fff8e8;
  font-size: 33px;
  font-weight: 800;
  text-anchor: middle;
}
