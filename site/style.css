@import "stet/look";

@palette { color: #2fd98a; gray: cool }

:root {
  --night: #0b1020;
  --chart: #10172b;
  --panel: #161f38;
  --line: #2a3555;
  --ink: #eef2ff;
  --soft: #c5cee6;
  --faint: #9aa7c7;
  --green: #35e596;
  --red: #f0485f;
  --gold: #ffd166;
  --onward: #ffb02e;
  --back: #3fa7ff;
  --straggler: #9aa4bd;
  --shared: #c7a4ff;
  --chart-text-scale: 1;
  --radius: 10px;
}

html, body { background: var(--night); color: var(--ink) }
.app { background: none }
.app :is(dialog, .toast) { border: 1px solid var(--line); background: var(--panel); overflow-wrap: anywhere }
.app :is(input:not([type="checkbox"]), select, textarea) { background-color: var(--chart) }

.app button:not(.plain, .primary, .danger, th *) { border-color: #36436b; background-color: #212c4d }
.app button:not(.plain, .primary, .danger, th *):enabled:hover { background-color: #2d3b66 }

/* Each avenue's two directions have the same two colors, wherever they're shown. */
.east, .south { --hue: var(--onward) }
.west, .north { --hue: var(--back) }

/* The street, the dials and the charts have to line up, so they're all measured in one unit. It's
   as large as the window has room for. */
.game {
  --unit: min((100vw - 400px) / 800, max((100dvh - 84px) / 724, 0.75px), 1.5px);
  --dial: calc(76 * var(--unit));
  --side: minmax(320px, 380px);
  --panel-gap: 16px;
  --panel-padding: 20px;
  --title-size: 1.5rem;
  --meter-columns: 1;
  --panel-spread: start;
  --tools-wrap: wrap;
  --verdict-height: 76px;
  width: fit-content;
  margin: 0 auto;
  padding: 0 16px 16px;
}

.game.crossed {
  --unit: min((100vw - 64px) / 1324, max((100dvh - 84px) / 824, 0.75px), 1.3px);
  --dial: calc(72 * var(--unit));
  --side: calc(524 * var(--unit));
  --panel-gap: 10px;
  --panel-padding: 14px 18px;
  --title-size: 1.3rem;
  --meter-columns: 2;
  --panel-spread: space-between;
  --tools-wrap: nowrap;
  --verdict-height: 50px;
}

.top { display: flex; align-items: center; gap: 16px; min-height: 64px }
.top h1 { display: flex; align-items: center; gap: 10px; margin: 0; font-size: 1.25rem; white-space: nowrap }
.app .top button.my-towns.current { border-color: var(--green); background-color: #17382f }

.stage {
  display: grid;
  grid-template-columns: calc(800 * var(--unit)) var(--side);
  grid-template-rows: auto 1fr;
  grid-template-areas: "town panel" "main panel";
}

.crossed .stage { grid-template-areas: "town crossing" "main panel" }
.street { grid-area: town }
.crossed .street { border-top-right-radius: 0 }
.stage > aside { grid-area: panel; margin-left: 16px }
.crossed .stage > aside { margin-top: 16px }

.board { display: grid; align-self: start; overflow: hidden; background: var(--chart) }
.board.main { grid-area: main; border-radius: 0 0 14px 14px }
.board.crossing { grid-area: crossing; grid-template-columns: auto 1fr; border-radius: 0 14px 14px 0 }

@media (max-width: 999px) {
  .game, .game.crossed {
    --width: min(100vw - 20px, 620px);
    --unit: calc(var(--width) / 800);
    --dial: calc(94 * var(--unit));
    --chart-text-scale: 1.6;
    --panel-gap: 8px;
    --title-size: 1.25rem;
    --meter-columns: 2;
    --tools-wrap: nowrap;
    --verdict-height: 48px;
    width: var(--width);
    padding-inline: 0;
  }

  .top { flex-wrap: wrap; gap: 6px 8px; padding-block: 6px 8px }
  .top h1 { flex: 1 1 0; gap: 6px; font-size: 1.05rem; line-height: 1.05; white-space: normal }
  .top .my-towns { padding-inline: 8px; font-size: 0.85rem }
  .stage { display: flex; flex-direction: column }
  .board { align-self: stretch }
  .crossed .street { border-top-right-radius: 14px }

  .board.crossing {
    --unit: calc(var(--width) / 524);
    --dial: calc(68 * var(--unit));
    --chart-text-scale: 1.15;
    margin-top: 10px;
    border-radius: 14px;
  }
}

/* A dial that's scrolled to brings its focus ring and its name with it. */
.dial { scroll-margin-block: 0.5rem 1.5rem }

/* Here the meters and the controls lie over the top and bottom of the window (views/panel.css), so
   whatever takes the focus between them has to scroll clear. Previous map makes the controls taller. */
@media (max-width: 999px) and (min-height: 600px) {
  :is(.street, .board) :is(button, [tabindex]) { scroll-margin-block: 6rem 9rem }
  .stage:has(.two-way) :is(.street, .board) :is(button, [tabindex]) { scroll-margin-bottom: 12.5rem }
}

@media (prefers-reduced-motion: reduce) {
  * { animation: none !important; transition: none !important }
}
