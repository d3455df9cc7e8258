.tab-bar { display: flex; flex-wrap: wrap; align-items: center; justify-content: space-between; gap: .5rem; }
.tab-bar .row { --gap: .25rem; }
.panel { margin: 0; padding: 0; }

@media (max-width: 26rem) {
  .tab-bar :global([role=tablist]) { flex: 1 1 100%; justify-content: space-between; gap: .4rem; }
  .tab-bar :global([role=tab]) { font-size: .82rem; }
}
