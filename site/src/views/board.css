.stage {
  position: relative;
  height: 100%;
  overflow: hidden;
  background: linear-gradient(#dbe7e2, #f5efd9 75%);
}

.board {
  position: relative;
  display: block;
  width: 100%;
  height: 100%;
  touch-action: pan-y pinch-zoom;
  user-select: none;
}

.bubble {
  outline: none;
  cursor: pointer;
}

.bubble:hover :global(.rim) { stroke-width: 4 }

.bubble:focus-visible :global(.rim) {
  stroke: var(--ink);
  stroke-width: 4;
}

.bubble:is([aria-pressed="true"], .target) :global(.rim) {
  stroke-width: 5;
  filter: drop-shadow(0 0 7px var(--tint));
}

.bubble, .figure {
  transition: translate 0.7s cubic-bezier(0.4, 0, 0.2, 1), scale 0.7s cubic-bezier(0.4, 0, 0.2, 1);
}

/* A new bubble swells out of the middle of the board, where its parents met. */
.bubble { animation: bud 0.7s cubic-bezier(0.3, 1.25, 0.5, 1) }

@keyframes bud {
  from {
    translate: 0 -13%;
    scale: 0.2;
  }
}

.figure, .in-meeting .bubble { pointer-events: none }

.held {
  cursor: grabbing;
  transition: none;
}

.bubble:is(.held, .target) { opacity: 0.75 }

.doorway {
  fill: #a3261c;
  font-size: 18px;
  font-style: italic;
  font-weight: 700;
  text-anchor: middle;
}

/* Where the desk is out of sight below, the board says what to do itself. */
.hint { display: none }

@media (max-width: 900px) {
  .board {
    height: auto;
    max-height: 85dvh;
  }

  .hint {
    display: block;
    margin: 0;
    padding: 0.5rem 1rem 0;
    font-size: 0.92rem;
    font-style: italic;
    text-align: center;
  }
}
