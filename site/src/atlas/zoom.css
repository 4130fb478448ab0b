/* The map jumps for the keyboard, since a name can't be measured or seen in the middle of a glide. */
.zoom-frame :global(.zoomable-picture:has(.district:focus-visible)) { transition: none }

/* The zoom buttons go under the map, where they can't hide a district. */
.zoom-frame.zoomable { overflow: visible }
.zoom-frame :global(.zoomable-buttons) { inset: calc(100% + 0.5rem) 0 auto auto }
