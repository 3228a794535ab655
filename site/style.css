@import "stet/look";

@palette { color: #f2a61f }

/* How far the night has turned to day. It's declared so that a change in it can be gradual. */
@property --dawn { syntax: "<percentage>"; inherits: true; initial-value: 0% }

:root {
  --night: #0d1238;
  --indigo: #1b2566;
  --saffron: #f4a81d;
  --butter: #ffd98a;
  --wax: #fbf0d9;
  --mist: #b9bfe3;
  --maroon: #86222f;
  --floor: #191736;
  --radius: 10px;
  --font-heading: "Iowan Old Style", "Palatino Linotype", Palatino, Georgia, "Liberation Serif", serif;
}

/* The page is always dark, and the look's grays give way to indigo. */
main.dark {
  --background: #191736;
  --card: #232555;
  --popover: #1f2254;
  --muted: #2c3070;
  --secondary: #2c3070;
  --accent: #343a80;
  --border: #444a8c;
  --foreground: #fbf0d9;
  --muted-foreground: #c3c8ea;
}

body {
  background: var(--floor);
  color: var(--wax);
}

dialog h2 { font: 500 1.6rem/1.2 var(--font-heading); letter-spacing: 0; color: var(--butter) }

:is(button, .button).primary {
  background: var(--saffron);
  color: var(--night);
  font-weight: 600;
}

@media (prefers-reduced-motion: reduce) {
  *, ::before, ::after {
    animation: none !important;
    transition: none !important;
  }
}

/* This keeps a focused control from being scrolled under the picture, which sticks to the top. */
@media (width < 1020px) and (height > 600px) {
  :root { scroll-padding-top: min(46vw, 320px) }
}
