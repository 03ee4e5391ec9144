.evening { animation: nightfall 2.5s }
.lantern { fill: #ffe39a; stroke: #fff8e0; stroke-width: 4 }
.lantern.red { fill: #ff8a5c }
.boom { fill: none; stroke: #ffe39a; stroke-width: 10 }
.clap { fill: #fffbe6 }
.rays { fill: none; stroke: #fff3b0; stroke-width: 26; stroke-dasharray: .2 .8 }

@keyframes nightfall { from { opacity: 0 } }
@media (prefers-reduced-motion: reduce) { .evening { animation: none } }
