@import "stet/look";

@palette { color: #17628f; gray: cool }

.panel-drawing { display: block; width: 100%; print-color-adjust: exact }
.pictogram { width: 1.15em; height: 1.15em; flex: none; vertical-align: -0.2em }
