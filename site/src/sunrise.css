.sunrise { display: block; width: 100%; height: auto; border-radius: var(--radius) }
.sun { fill: #d9432a; transition: cy 1s }
.cloud { fill: none; stroke: #fff; stroke-width: 7; stroke-linecap: round; opacity: 0.7 }
.mountain { fill: #2b4a7e }
.snow { fill: #fff }
