.scene { grid-area: scene; position: relative; isolation: isolate; overflow: hidden; border-radius: 12px }
.towers { display: flex; justify-content: center; gap: 1rem; height: 100%; padding: 0.625rem 0.75rem 0 }
.tower { display: flex; flex: 0 1 34rem; flex-direction: column; min-width: 0 }
