/* Every portrait is flat color inside a line of ink. */
.portrait {
  --line: #271c2e;
  display: block;
  overflow: visible;
  stroke: var(--line);
  stroke-width: 2.4;
  stroke-linecap: round;
  stroke-linejoin: round;
}

.portrait .line { fill: none; }
.portrait .fine { stroke-width: 1.4; }
.portrait .gold { stroke: #d2a03c; }
.portrait .patch { stroke: none; }
.portrait .pupil { fill: var(--line); stroke: none; }
.portrait .glint { fill: white; stroke: none; }
.portrait .eye > circle { stroke-width: 1.8; }
.portrait .blush { fill: #e2566b; opacity: 0.28; stroke: none; }
.portrait .warts { stroke: #64772f; stroke-width: 6; }
.portrait .markings { stroke: #3c5148; stroke-width: 4; }
.portrait .tongue { stroke: #d9485f; }

.cameo {
  flex: none;
  width: var(--cameo, 2.5rem);
  height: var(--cameo, 2.5rem);
  overflow: hidden;
  border-radius: 50%;
  background: #d9c9a3;
  stroke-width: 3;
}
