.cable { stroke: #56627d }
.cabin { fill: #fffaea }
.unlit .cabin { fill: #4a5266 }
.boxes { fill: #d9a05b; stroke: #6e4a1f; stroke-width: 0.8 }

/* The doors are glass, so that the riders show through them. */
.door {
  fill: rgb(110 150 200 / 0.24);
  stroke: rgb(60 85 125 / 0.5);
  stroke-width: 0.6;
  pointer-events: none;
}
