@import "stet/look";

@palette { color: #1565b0; gray: cool }

:root {
  scroll-padding-top: 6rem;
  --radius: 10px;
  --font-size: 15px;
  --font-heading: ui-rounded, "Avenir Next", "Segoe UI", system-ui, sans-serif;
  --snow: #eff5fa;
  --panel: #fff;
  --lift: 0 1px 2px rgb(16 48 80 / 7%), 0 8px 24px -12px rgb(16 48 80 / 18%);
}

@media screen and (prefers-color-scheme: dark) {
  :root { --snow: #0e1722; --panel: #172332 }
}

html, body { background: var(--snow) }

/* Each child keeps one color on every screen. White text can be read on all of them. */
.kid-0 { --kid: #0b7d78 }
.kid-1 { --kid: #7a4cc2 }
.kid-2 { --kid: #b8357d }
.kid-3 { --kid: #2563c9 }
.kid-4 { --kid: #4a7a17 }
.kid-5 { --kid: #b9520f }
.kid-6 { --kid: #80602a }
.kid-7 { --kid: #55657a }

.panel {
  padding: clamp(1rem, 2.5vw, 1.5rem);
  border: 1px solid var(--border);
  border-radius: 16px;
  background: var(--panel);
  box-shadow: var(--lift);
}

/* The look spaces articles and lists as prose, but panels are laid out with gaps. */
:where(.panel) :where(h2, h3, h4, p, ul, ol, li, dl) { margin-block: 0 }

.panel > header {
  display: flex;
  align-items: center;
  gap: .75rem;
  margin-bottom: 1rem;
}

.panel > header h3 { font-size: 1.25rem; min-width: 0; overflow-wrap: anywhere }
.step { display: grid; grid-template-columns: minmax(0, 1fr); gap: 1.25rem }

button.add {
  justify-content: center;
  min-height: 3.5rem;
  border: 2px dashed var(--input);
  border-radius: 16px;
  background: none;
  box-shadow: none;
  color: var(--primary-text);
  font-size: 1rem;
}

button.add:hover { background: var(--selected) }

/* The look fades the whole of an option that can't be chosen, but its reason has to be read. */
[role=option]:disabled { color: color-mix(in srgb, var(--foreground) 45%, transparent); opacity: 1 }
[role=option]:disabled .bib { opacity: .45 }

@media (forced-colors: active) {
  /* These keep their own backgrounds when they're chosen, so they need the colors of the theme. */
  [role=tab], [role=option], label:has(:checked) {
    --secondary: Canvas;
    --foreground: CanvasText;
    --muted-foreground: currentColor;
    --ring: CanvasText;
    --primary: Highlight;
    --primary-foreground: HighlightText;
  }

  [role=option]:disabled { color: GrayText }
}

@page { margin: 14mm }

@media print {
  :root { --font-size: 1rem; --snow: #fff; font-size: 9.5pt }
}
