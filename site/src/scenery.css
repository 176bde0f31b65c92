.scenery path { transition: fill 1.5s; }
.dusk { transition: opacity 1.5s; }
