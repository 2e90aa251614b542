@import "stet/look";
@import "./styles/scenery.css";
@import "./styles/board.css";
@import "./styles/traffic.css";

@palette { color: #f2b544; gray: cool }

:root {
  --font-heading: "Iowan Old Style", "Palatino Linotype", Palatino, Georgia, "Liberation Serif", serif;
  --background: #10132b;
  --day: #f7c35c;
  --night: #a9b4ff;
}

