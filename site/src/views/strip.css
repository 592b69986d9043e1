.strip {
  display: block;
  flex: none;
  width: calc(var(--pixels) * var(--zoom));
  height: var(--zoom);
  background: repeating-conic-gradient(#4a4763 0 25%, #33304a 0 50%) 0 0 / calc(var(--zoom) / 2) calc(var(--zoom) / 2);
  outline: 1px solid #4a4763;
  shape-rendering: crispEdges;
}
