@import "stet/look";
@import "./layout.css";

@palette { color: #8c3b2b; gray: warm }

:root {
  --font-heading: "Iowan Old Style", "Palatino Linotype", Palatino, Georgia, "Liberation Serif", serif;
  --paper: light-dark(#f6eedb, #211b16);
  --sheet: light-dark(#fffcf2, #2e261f);
  --rule: light-dark(#dccca8, #4d4034);
  --secondary: light-dark(#f3e9d0, #332b23);
  --alarm: light-dark(#b3261e, #ff9a8d);
  --relief: light-dark(#23753a, #8fd69b);
  --advice: light-dark(#1d5fa8, #92c2f7);
}

html, body { background: var(--paper) }
h2, h3 { font-family: var(--font-heading); font-weight: 700 }

.family-appleby { --family: #d2412f }
.family-bramble { --family: #8250b0 }
.family-cobb { --family: #f0bb22 }
.family-dimmock { --family: #3577cc }
.family-elder { --family: #12998a }
.family-foxglove { --family: #f08bbd }
.family-gosling { --family: #ef8428 }
.family-hobnail { --family: #69727e }

.stamp {
  padding: 0 .45em;
  border: .2em double;
  border-radius: .25em;
  background: #fffcf2;
  font-family: var(--font-heading);
  font-weight: 700;
  line-height: 1.35;
  letter-spacing: .06em;
  text-transform: uppercase;
  white-space: nowrap;
  rotate: -5deg;
}

.stamp-guilty { color: #b3261e }
.stamp-not_guilty { color: #23753a }

@media (prefers-reduced-motion: reduce) {
  * { animation: none !important; transition: none !important }
}
