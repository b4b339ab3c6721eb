.scene {
  grid-area: scene;
  position: relative;
  isolation: isolate;
  display: grid;
  grid-template: auto minmax(0, 1fr) / minmax(0, 1fr);
  overflow: hidden;
  border-radius: 12px;
}

.towers { display: flex; justify-content: center; gap: 2%; padding: 0.5rem 1.5% 0 }
.tower { display: flex; flex: 0 1 34rem; flex-direction: column; min-width: 0 }
