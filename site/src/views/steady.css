.prop { position: absolute; top: 0; width: 1px; pointer-events: none }
