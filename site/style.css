@import "stet/look";

@palette { color: #2b6f80; gray: warm }

.stage canvas { display: block; width: 100%; max-width: 1000px; aspect-ratio: 1000 / 720 }
