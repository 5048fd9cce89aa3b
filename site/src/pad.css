.pad {
  display: block;
  width: 100%;
  border-radius: 8px;
  background: white;
  box-shadow: 0 0 0 1px var(--edge);
  color: var(--ink);
  stroke-width: 8;
  cursor: crosshair;
  touch-action: none;
  user-select: none;
}

.band { fill: #eef5fb }
.guide { stroke: #a9c6e2; stroke-width: 1.5 }
.waist { stroke-dasharray: 8 7 }
.baseline { stroke: #dd8f83; stroke-width: 2.5 }
circle { stroke-width: 3.5 }
