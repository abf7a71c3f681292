svg { width: 100%; height: 100%; min-height: 0; }
path { fill: none; stroke-linecap: round; stroke-linejoin: round; }
text { font-size: 3.6px; fill: var(--foreground); }

.leaves { stroke: var(--foreground); stroke-width: 1.2; }
.limit { stroke: var(--primary-text); stroke-width: 0.4; stroke-dasharray: 1.5 1.5; }
.paper { stroke: var(--foreground); stroke-width: 0.6; }
.room { fill: var(--background); opacity: 0.7; }
.selected .room { fill: #f0a63c; }
