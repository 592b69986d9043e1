.pager { display: flex; align-items: center; gap: 3px }
.pager select { width: auto }
