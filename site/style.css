@import "stet/look";

@palette { color: #e0457b }

:root { color-scheme: dark }
body { background: radial-gradient(ellipse 70% 75% at 36% 45%, #5d2c52, #331730 60%, #22101f) fixed }
canvas { display: block; width: min(100%, 760px); aspect-ratio: 800 / 760 }
