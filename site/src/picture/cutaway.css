svg { flex: 1; width: 100%; min-height: 0; overflow: visible; user-select: none }
