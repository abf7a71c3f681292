text { font-family: var(--font-heading); font-style: italic; text-anchor: middle; }
