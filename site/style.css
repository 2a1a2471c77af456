@import "stet/look";

@palette { color: #a3332a; gray: warm }

:root {
  --ink: #33291c;
  --faded-ink: #6a5b43;
  --paper: #f8f1dc;
  --rule: #d5c7a0;
  --madder: #a3332a;
  --desk: #243029;
  --good: #3c6b34;
  --fair: #8a6210;
  --font-sans: "Iowan Old Style", "Palatino Linotype", Palatino, "Book Antiqua", Georgia, "Liberation Serif", serif;
  --font-heading: var(--font-sans);
  --font-size: 16px;
  --radius: 5px;
}

body { background: var(--desk) }

/* Each parish has its own colour, on the map and in the text. */
.in-home { --tint: #c04a38 }
.in-north_west { --tint: #3f76a8 }
.in-north_east { --tint: #c08a1c }
.in-south_east { --tint: #3d8a68 }
.in-south_west { --tint: #80599f }

.sheet svg { display: block; width: 1000px }
