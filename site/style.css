@import "stet/look";

/* The build works out the page's colors from this one. `stet doc PAGE-PARTS.look` has the other settings, and the classes. */
@palette { color: #2a5bd7 }

.stage { position: relative }
.stage svg { display: block; width: 100%; height: auto }
.stage .overlay { position: absolute; inset: 0; pointer-events: none; will-change: transform }
