.ramps path { fill: none; stroke-linejoin: round; }
.shadow { stroke: #0006; stroke-width: 40; translate: 3px 8px; }
.wood { stroke: var(--wood); stroke-width: 40; }
.groove { stroke: var(--groove); stroke-width: 28; }
.stud { fill: var(--brass); }

.casing { fill: #0a1c22; stroke: var(--brass-dark); stroke-width: 3; }
.shaft { opacity: 0.6; }
.thread.behind { fill: #5d3d14; }

.paint { fill: var(--paint); stroke: #4a1216; stroke-width: 2; }
.foot { fill: var(--brass-dark); }
.tube { fill: none; stroke: #250b0e; stroke-width: 36; stroke-linecap: round; stroke-linejoin: round; }

.gear { fill: none; stroke: var(--brass); }
.teeth { stroke-width: 6; stroke-dasharray: 1 1; }
.rim, .spokes { stroke-width: 3.5; }
