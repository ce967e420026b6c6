.figure { stroke-linecap: round; stroke-linejoin: round }
.head, .face { transition: rotate 0.4s, translate 0.4s }
.crease { fill: none; stroke: #0003; stroke-width: 2 }
.cheek { fill: #e0524a; opacity: 0.2 }
.white, .glove { fill: #fffaf0 }
.pupil { fill: #221a1c }
.brows { fill: none; stroke: #33221e; stroke-width: 3 }
.nose { fill: none; stroke: #4a1d1066; stroke-width: 3 }
.mouth { fill: #5b1f22; stroke: #5b1f22; stroke-width: 3 }
.sleeve { stroke: #0004; stroke-width: 2 }

.cameo {
  flex: none;
  width: 3rem;
  height: 3rem;
  border-radius: 50%;
  background: #47776b;
}

@media (prefers-reduced-motion: no-preference) {
  .hand { animation: raise 0.15s ease-out }
  .coughing .head { animation: splutter 0.2s 2 }
}

@keyframes raise { from { translate: 0 24px; opacity: 0 } }
@keyframes splutter { 40% { translate: 0 7px } }
