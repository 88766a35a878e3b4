@import "stet/look";

@palette { color: #2fd98a; gray: cool }

:root {
  --night: #0b1020;
  --chart: #10172b;
  --panel: #161f38;
  --line: #2a3555;
  --ink: #eef2ff;
  --faint: #9aa7c7;
  --green: #35e596;
  --red: #f0485f;
  --gold: #ffd166;
  --chart-text: 12px;
  --radius: 10px;
}

body { background: var(--night); color: var(--ink) }

/* Each avenue's two directions have the same two colors, wherever they're shown. */
.east, .south { --hue: #ffc24b }
.west, .north { --hue: #58b9ff }

.game { padding: 0 24px 20px }
.top h1 { font-size: 1.25rem; margin: 16px 0 }
.stage { max-width: 900px }
