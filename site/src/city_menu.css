.earlier-city { display: grid; grid-template-columns: minmax(0, 1fr) auto; }
.earlier-city > * { height: auto; }
