/* It reaches to the bottom of the screen, so that the page does too. */
.prop { position: absolute; left: 0; width: 1px; height: 100dvh; pointer-events: none }
