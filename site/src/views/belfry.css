svg { display: block; width: 100%; user-select: none; --haul: .6s }
.can-grip { cursor: grab }
.gripped { cursor: grabbing; --haul: .12s }
