@import "stet/look";

@palette { color: #eab238; gray: warm }

:root {
  --font-heading: "Iowan Old Style", "Palatino Linotype", Palatino, Georgia, "Liberation Serif", serif;
  --brass: #e9c372;
}

body { background: radial-gradient(90rem 60rem at 28% 40%, #33191b, #150e0e 70%) fixed #150e0e; }
