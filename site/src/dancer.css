.shadow { fill: #0005 }

.tights { fill: none; stroke: #17131c; stroke-width: 15; stroke-linecap: round }
.thigh { stroke-width: 18 }
.sock, .collar, .china { fill: #fffaf0 }
.shoe { fill: #0c0a0e; stroke: #6a6472; stroke-width: 0.8 }
.tip { fill: #e6dcc3 }
.buckle { fill: none; stroke: #e4e8ee; stroke-width: 1.8 }

.spark { fill: none; stroke-width: 2; stroke-linecap: round }
.spark.heel { stroke: #fff0b8 }
.spark.toe { stroke: #a8fff0 }

.dress { fill: #0d6b4d }
.sleeve { fill: #0a5a41 }
.lining, .belt, .tiara { fill: var(--gold) }
.stitch { fill: none; stroke: #f6d488; stroke-width: 1.7; stroke-linejoin: round }

.skin { fill: #f6cfae }
.hair { fill: #a8401a }
.curl { fill: none; stroke: #dc7a38; stroke-width: 1.8; stroke-linecap: round }
.eye { fill: #2b1a14 }
.cheek { fill: #ec8f7c; opacity: 0.5 }
.features { fill: none; stroke: #8a3320; stroke-width: 1.5; stroke-linecap: round }

.handle { fill: none; stroke: #fffaf0; stroke-width: 2 }
.tea { fill: #8c4a1c }
