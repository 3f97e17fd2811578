h3 { overflow-wrap: anywhere }
ul { display: grid; grid-template-columns: repeat(auto-fill, minmax(13rem, 1fr)); gap: .75rem 1rem; margin: 0; padding: 0; list-style: none }
li { margin: 0 }
.decide { display: grid; grid-template-columns: minmax(0, 16rem) max-content; gap: .75rem; align-items: center }
