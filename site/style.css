@import "stet/look";

@palette { color: #24503f; gray: warm }

:root {
  --paper: #f7f0df;
  --card-paper: #fffbf0;
  --ink: #2b241d;
  --faded: #6b5f50;
  --rule: #dccfb2;
  --green: #1f4034;
  --brass: #d9b458;
  --red: #a8322a;
  --time-off: repeating-linear-gradient(-45deg, #c3d8ab 0 4px, #f3f6e8 4px 8px);
  --font-heading: "Iowan Old Style", "Palatino Linotype", Palatino, "Book Antiqua", Georgia, "Liberation Serif", serif;
  --font-sans: var(--font-heading);
  --font-size: 16px;
  --radius: 6px;

  /* The house is only as wide as lets it and its bells fit in the window's height. In a short
     window the desk takes the width that's left, and spreads out to make up for its lost height. */
  --house-width: max(560px, 1.62 * (100dvh - var(--lost-save-height, 0px)) - 380px);
  --margin: max(14px, 50vw - max(670px, var(--house-width) / 2 + 209px));
}

/* This guesses what the notice adds to the bar, since a style sheet can't measure that as
   src/sight.stet does. The other guess at the bar's height is in that file. */
:root:has(.lost-save) { --lost-save-height: 44px }

/* This leaves room for the focus ring when a control is scrolled into sight. */
main :focus-visible { scroll-margin: 6px }

/* The picture of the house. */
.mansion { position: relative; width: 100vw; max-width: 100%; overflow: hidden; border-radius: 10px 10px 0 0 }
.mansion svg { display: block; width: 100% }
.mansion .people { position: absolute; inset: 0; height: 100%; contain: strict; will-change: opacity }
.clouds { opacity: calc(0.75 - 0.65 * var(--dusk)) }
.outdoors { filter: brightness(calc(1 - 0.5 * var(--dusk))) }
.glow { opacity: var(--dusk) }
.attic-window { fill: #39485a }
.bubble > path { fill: #fffdf6; stroke: #b58d3c; stroke-width: 2 }
.bubble.answered { opacity: 0.6 }
.bubble.answered > path { stroke: none }
.cross .bubble > path { stroke: #c2281c; stroke-width: 3.5 }

.leg, .figure { transform-box: fill-box }
.leg { transform-origin: top }
.figure { transform-origin: bottom }

@media (prefers-reduced-motion: no-preference) {
  :is(.walking, .resting) .leg { animation: stride 0.22s alternate infinite }
  :is(.walking, .resting) .leg.other { animation-direction: alternate-reverse }
  .resting .leg { animation-duration: 0.6s }
  .working .figure { animation: toil 0.4s alternate infinite }
  .fitting { animation: appear 0.6s }
  .fitting .run { stroke-dasharray: 1; animation: lay 2s }
  .paused .people * { animation-play-state: paused !important }
}

@keyframes appear { from { opacity: 0 } }
@keyframes lay { from { stroke-dashoffset: 1 } }
@keyframes stride { from { rotate: -22deg } to { rotate: 22deg } }
@keyframes toil { to { rotate: 7deg } }

/* Each use of the servants' time has one color, in the chart, its key and the timesheets. */
.use-old_errands { --use: #4a5a68 }
.use-more_often { --use: #d1603d }
.use-more_laundry { --use: #4f9cc9 }
.use-new_comforts { --use: #e2ab38 }
.use-machines { --use: #8a63a8 }
.use-courtesies { --use: #f08fb8 }
.use-waiting { --use: #e6dcc3 }
.use-spared { --use: #4c8068 }
.use-extra { --use: #a8322a }
