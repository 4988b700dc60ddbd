.panels { display: grid; grid-template-columns: repeat(auto-fit, minmax(min(24rem, 100%), 1fr)); align-items: start; gap: 1rem; }
.panels form { max-width: none; }
.panels form > p { margin-block: 0; }
