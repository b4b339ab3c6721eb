.cable { stroke: #56627d }
.cabin { fill: #fffaea }

/* The doors are glass, so that the riders show through them. */
.door {
  fill: rgb(110 150 200 / 0.24);
  stroke: rgb(60 85 125 / 0.5);
  stroke-width: 0.6;
  pointer-events: none;
}
