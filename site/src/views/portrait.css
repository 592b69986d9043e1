.portrait {
  flex: none;
  width: 32px;
  height: 32px;
  border-radius: 4px;
  background: #3b3270;
  shape-rendering: crispEdges;
}
