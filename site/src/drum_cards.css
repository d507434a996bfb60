.drum-card { display: grid; grid-template-columns: auto 1fr; gap: 1rem 1.25rem; align-items: center; align-content: space-between; margin: 0 }
.summary { display: grid; gap: .15rem; min-width: 0; overflow-wrap: anywhere }
.outlook { font-size: 1.35rem; font-weight: 650 }
.truck { display: flex; align-items: center; gap: .4rem; font-weight: 550 }
.foot { grid-column: 1 / -1 }
.summary p { margin: 0 }
