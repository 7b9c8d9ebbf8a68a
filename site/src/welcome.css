.welcome { display: grid; grid-template-columns: 1.1fr 1fr; align-items: center; min-height: 100dvh }

/* The stitching down the left is how the family books are bound. */
.cover {
  align-self: stretch;
  display: grid;
  align-content: center;
  gap: 1.5rem;
  padding: 3rem clamp(1.5rem, 6vw, 6rem) 3rem clamp(3rem, 8vw, 8rem);
  color: #f6f1e6;
  background:
    linear-gradient(#c8573f, #c8573f) 1.6rem 0 / 2px 100% no-repeat,
    linear-gradient(transparent 50%, #c8573f 0 calc(50% + 2px), transparent 0) 0 0 / 1.6rem 20% repeat-y,
    #22335a;
}
.cover h1 { margin: 0; font-size: clamp(2rem, 4vw, 3.2rem); line-height: 1.1 }
.cover p { margin: 0; font-size: 1.2rem; max-width: 28rem }
.cover ol { display: grid; gap: .5rem; margin: 0; padding-inline-start: 1.3rem; color: #d5dbea }

svg { width: 100%; max-width: 26rem; height: auto }
path { fill: none; stroke: #61739f; stroke-width: 1.5 }
circle { fill: #22335a; stroke: #8797bd; stroke-width: 1.5 }
path.found { stroke: #f0c674; stroke-width: 3 }
circle.found { fill: #f0c674; stroke: #f0c674; stroke-width: 2 }
circle.blank { fill: #22335a; stroke-dasharray: 3 2.5 }

@media (max-width: 50rem) {
  .welcome { grid-template-columns: 1fr; gap: 1.5rem; padding-bottom: 2rem }
  .cover { padding-block: 2rem; gap: 1rem }
  svg { display: none }
}
