input { touch-action: pan-y pinch-zoom }

/* This part of Chromium's slider forbids a pinch, whatever the styles say, so fingers pass it by. */
@media (any-pointer: coarse) {
  input::-webkit-slider-container { pointer-events: none }
}
