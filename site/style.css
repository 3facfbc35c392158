@import "stet/look";

@palette { color: #eab238; gray: warm }

:root {
  --font-heading: "Iowan Old Style", "Palatino Linotype", Palatino, Georgia, "Liberation Serif", serif;
  --brass: #e9c372;
}
