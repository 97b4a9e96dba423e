@import "stet/look";

@palette { color: #d9a552; gray: warm }

:root {
  --font-heading: "Iowan Old Style", "Palatino Linotype", Palatino, Georgia, "Liberation Serif", serif;
  --font-size: 14px;
  --limestone: #e8dabb;
}
