.stage {
  position: relative;
  flex: 1;
  min-height: 0;
  max-height: calc(100dvh - 16px);
  scroll-margin: 8px;
  overflow: hidden;
  border-radius: 16px;
}

svg { position: absolute; width: 100%; height: 100% }

.fold { fill: #3a0f12; opacity: 0.09 }
.floor { fill: #7c4a27 }
.board { stroke: #4b2a14; stroke-width: 1.2; opacity: 0.6 }
.pool { fill: #ffd58f; opacity: 0.33 }

.wire { fill: none; stroke: #24100f; stroke-width: 2 }
.bulb { fill: #59302a; stroke: #24100f; stroke-width: 1.5; transition: fill 0.4s }
.glow { fill: #ffd977; opacity: 0; filter: blur(5px); transition: opacity 0.4s }
.lit .bulb { fill: #fff3c2; stroke: #ffd977 }
.lit .glow { opacity: 0.85 }

.fiddler { fill: #3d1a19; opacity: 0.55; transition: opacity 0.3s }
.fiddler.playing { opacity: 1 }
.limbs, .stool, .bow, .bow-arm { fill: none; stroke: #3d1a19; stroke-linecap: round; stroke-linejoin: round }
.limbs { stroke-width: 11 }
.stool { stroke-width: 4 }
.bow-arm { stroke: #6b3028; stroke-width: 9 }
.hand { fill: #d9a273 }
.bow { stroke: #fbe6bb; stroke-width: 1.8 }
.fiddle { fill: #7d2c0d }
.fiddler text { fill: #fff3c2; font-size: 24px }
