@import "stet/look";

/* Green is the line, red is what can't be true, and blue is the page's pencil. */
@palette { color: #0d6b5c }

:root {
  --radius: 8px;
  --paper: light-dark(#f4f2ea, #111514);
  --line: light-dark(#0d7a68, #43c2a9);
  --pencil: light-dark(#1c4fd1, #9dbbff);
  --pencil-soft: light-dark(#e7eeff, #1b2a4a);
  --alarm: light-dark(#c9302c, #d8433d);
  --on-alarm: #fff;
  --amber: light-dark(#e39a0c, #f2b53c);
  --on-amber: #1b1500;
  --unserved: repeating-linear-gradient(135deg, var(--card) 0 1px, transparent 1px 6px), light-dark(#d9d9d3, #343a38);
  --gutter: clamp(0.75rem, 2.5vw, 2rem);
}

html { scroll-padding-top: 4rem }
html, body { background: var(--paper); font-variant-numeric: tabular-nums }

main {
  display: grid;
  grid-template-columns: minmax(0, 1fr);
  gap: 1.25rem;
  max-width: 94rem;
  margin-inline: auto;
  padding: 1rem var(--gutter) 3rem;
}

.masthead {
  position: sticky;
  top: 0;
  z-index: 5;
  display: flex;
  align-items: center;
  justify-content: space-between;
  gap: 0.75rem;
  padding: 0.5rem max(var(--gutter), 50vw - 47rem + var(--gutter));
  background: #0b4a41;
  border-bottom: 3px solid #f2b53c;
  color: #fff;
}

.masthead h1 { display: flex; align-items: center; gap: 0.6rem; margin: 0; font-size: 1rem; color: inherit }
@media (width < 40rem) { .masthead h1 { font-size: 0.75rem; line-height: 1.15 } .masthead .row > button { padding-inline: 0.5rem } }
.masthead .row { --gap: 0.25rem; flex-wrap: nowrap }
.masthead .row > button { color: #fff }
.masthead .row > button:hover, .masthead .row > button[aria-expanded="true"] { background: #ffffff24 }

/* The whole page takes a dropped file, but shouldn't look like a box for one. */
.page.drop-zone { display: block; padding: 0; border: 0 }
.page.dropping { outline: 4px dashed var(--amber); outline-offset: -4px }

.title { display: flex; flex-wrap: wrap; align-items: baseline; gap: 0 1.5rem }
.title p { margin: 0 }
.sheet-name { flex: 1 1 26rem; min-width: 0; height: auto; padding: 0.1rem 0.4rem; margin-inline: -0.4rem; border-color: transparent; background: none; box-shadow: none; font-size: clamp(1.2rem, 3vw, 1.7rem); font-weight: 700; letter-spacing: -0.02em; text-overflow: ellipsis }
.sheet-name:hover { border-color: var(--input) }

.panel {
  display: grid;
  grid-template-columns: minmax(0, 1fr);
  align-content: start;
  gap: 0.9rem;
  padding: clamp(0.75rem, 2vw, 1.25rem);
  background: var(--card);
  border: 1px solid var(--border);
  border-radius: 12px;
}

.panel > header { display: flex; flex-wrap: wrap; align-items: center; gap: 0.5rem 1.25rem }
.panel > header > .row { margin-inline-start: auto }
.panel > header :is(h2, h3) { margin: 0; font-size: 1.1rem }
.panel p { margin: 0 }

.halves { display: grid; grid-template-columns: repeat(auto-fit, minmax(min(100%, 26rem), 1fr)); gap: 1rem 2.5rem; align-items: start }
.long-line .halves { grid-template-columns: minmax(0, 1fr) }
.halves > * { min-width: 0 }
.lead { font-size: 1.05rem; overflow-wrap: anywhere }
.hint { color: var(--muted-foreground); font-size: 0.78rem }

ins { color: var(--pencil); font-weight: 600; text-decoration: none }

/* A bar for each stretch, in a LineFigure. Each is placed by a Scale. */
.bars { position: relative; display: flex; height: 9rem; margin-top: 1.5rem }
.bars > div { position: relative; flex: 1 }
.bars .bar { position: absolute; inset-inline: 1px; bottom: 0; border-radius: 3px 3px 0 0; background: color-mix(in srgb, var(--line) 38%, var(--card)) }
.bars b { position: absolute; left: 50%; margin-bottom: 3px; padding-inline: 0.2rem; font-size: 0.75rem; line-height: 1.4; translate: -50% }

.legend { display: flex; flex-wrap: wrap; gap: 0.25rem 1.1rem; margin: 0; padding: 0; color: var(--muted-foreground); font-size: 0.78rem; list-style: none }
.legend li { display: flex; align-items: center; gap: 0.4rem; margin: 0 }
.legend li::before { content: ""; flex: none; width: 0.9rem; height: 0.7rem; border-radius: 2px }
.legend .key-load::before { background: color-mix(in srgb, var(--line) 38%, var(--card)) }
.legend .key-counted::before { height: 0; border-top: 2px dashed var(--foreground); border-radius: 0 }
.legend .key-impossible::before { border: 0; background: var(--alarm) }
.legend .key-counted.key-impossible::before { height: 4px }
.legend .key-correction::before { background: var(--pencil-soft); box-shadow: inset 0 0 0 1px var(--pencil) }
.legend .key-unserved::before { background: var(--unserved) }
.legend .key-exact::before { background: var(--amber) }

/* A cell that's shaded by its number. --heat runs from 0% to 100%. */
.heat { border-radius: 4px; background: color-mix(in srgb, var(--heat-color, var(--line)) calc(6% + var(--heat) * 0.52), var(--card)) }

/* A contrast theme takes away backgrounds. Where one means something it's kept, in the theme's own
   colors, and what can't be true is the one thing in the grid that has them reversed. */
@media (forced-colors: active) {
  .counts td, .bars, .not-run, .over, .legend li::before {
    forced-color-adjust: none;
    --card: Canvas;
    --muted: Canvas;
    --destructive-soft: Canvas;
    --foreground: CanvasText;
    --muted-foreground: CanvasText;
    --border: CanvasText;
    --input: CanvasText;
    --line: CanvasText;
    --alarm: CanvasText;
    --on-alarm: Canvas;
    --amber: Highlight;
    --on-amber: HighlightText;
    --pencil: LinkText;
    --pencil-soft: color-mix(in srgb, LinkText 15%, Canvas);
    --unserved: repeating-linear-gradient(135deg, color-mix(in srgb, CanvasText 60%, Canvas) 0 1.5px, Canvas 1.5px 6px);
    color: CanvasText;
  }

  .bars .bar, .legend .key-load::before { background: color-mix(in srgb, CanvasText 30%, Canvas) }
  .bars .bar, .legend :is(.key-load, .key-peak)::before { box-shadow: inset 0 0 0 1px CanvasText }

  /* This clears the hatching from around a figure. */
  .unserved:not(.impossible) input, .not-run { text-shadow: 2px 0 1px Canvas, -2px 0 1px Canvas, 0 2px 1px Canvas, 0 -2px 1px Canvas }
}
