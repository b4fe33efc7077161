/* A slider takes sideways drags, and leaves the others to scroll the page. */
input { touch-action: pan-y }
