.year { stroke-opacity: 0.6; stroke-width: 1.3; transition: stroke-opacity 0.2s }
.year.dimmed { stroke-opacity: 0.18 }
.year.picked { stroke-opacity: 1; stroke-width: 2.6 }
.replay .loads { stroke-width: 10 }
.years { --gap: 0.3rem }
