.rosette { --metal: #e6dcc0; --engraving: #d2c5a0; --ribbon: #e6dcc0; flex: none; width: var(--size, 32px); height: auto }

[data-medal] { --ribbon: #17694f }
[data-medal=bronze] { --metal: #cd8b55; --engraving: #7b4720 }
[data-medal=silver] { --metal: #c7ccd2; --engraving: #666f7a }
[data-medal=gold] { --metal: #f0bd45; --engraving: #96650a }

.ribbon { fill: var(--ribbon) }
.metal { fill: var(--metal) }
.rim, .emblem { fill: none; stroke: var(--engraving); stroke-width: 1.5; stroke-linecap: round }
.leaf { fill: var(--engraving) }
