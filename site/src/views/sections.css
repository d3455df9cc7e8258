.tab-bar { display: flex; flex-wrap: wrap; align-items: center; justify-content: space-between; gap: .5rem; }
.tab-bar .row { --gap: .25rem; }
.panel { margin: 0; padding: 0; }
