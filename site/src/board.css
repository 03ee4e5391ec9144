.board {
  display: block;
  width: 100%;
  aspect-ratio: 1;
  border-radius: 18px;
  background: #8fae68;
  box-shadow: 0 8px 30px #3a2a1e40;
  user-select: none;
  -webkit-user-select: none;
  -webkit-tap-highlight-color: transparent;
  touch-action: pinch-zoom;
}

.carried { pointer-events: none; filter: drop-shadow(3px 6px 3px #0006) }
.dancing { touch-action: auto }
.dancing .square { pointer-events: none }
