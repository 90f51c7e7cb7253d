.entry { display: grid; grid-template-columns: minmax(0, 1fr); gap: .25rem }
input { width: 100%; min-width: 0; scroll-margin-bottom: 6rem; font-variant-numeric: tabular-nums }
.input span { font-size: .8rem; white-space: nowrap }
small { font-size: .78rem; line-height: 1.3 }
