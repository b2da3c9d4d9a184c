@import "stet/look";

@palette { color: #d9480f; gray: warm }

:root {
  --radius: 10px;
  --font-heading: ui-rounded, "Trebuchet MS", system-ui, sans-serif;
  --paper: #fdf4e1;
  background: light-dark(#f8f3e9, #1c1a17);
}

body {
  background: none;
  border-top: 8px solid;
  border-image: repeating-linear-gradient(-45deg, #f7c531 0 14px, #33363f 14px 28px) 8;
}

/* The stage is as large as the window allows, without scrolling. */
.app {
  --stage-width: max(36rem, (100dvh - 12.5rem) * 1184 / 712);
  display: grid;
  grid-template-columns: minmax(0, var(--stage-width)) 17.5rem;
  grid-template-areas: "masthead masthead" "tools panel" "stage panel" "report panel";
  grid-template-rows: auto auto auto 1fr;
  justify-content: center;
  gap: 0.625rem 1.25rem;
  padding: 0.875rem 1.25rem;
}

.masthead {
  grid-area: masthead;
  display: flex;
  flex-wrap: wrap;
  align-items: baseline;
  gap: 0 1rem;
}

.masthead h1 { margin: 0; font-size: 1.6rem; font-weight: 800; letter-spacing: -0.02em }
.masthead p { margin: 0; color: var(--muted-foreground) }
.masthead button { margin-inline-start: auto; align-self: center }

.tools { grid-area: tools; display: flex; flex-wrap: wrap; align-items: center; gap: 0.5rem 1rem }
.sheet-buttons { display: flex; flex-wrap: wrap; gap: 0.25rem; margin-inline-start: auto }
.inks { display: flex; gap: 0.5rem }

.inks button {
  width: 1.6rem;
  height: 1.6rem;
  border-radius: 50%;
  box-shadow: 0 0 0 1px light-dark(transparent, #777);
}

.inks [aria-pressed="true"] { box-shadow: 0 0 0 2px var(--background), 0 0 0 4px var(--foreground) }
.helium { align-content: center; min-height: 2rem; column-gap: 0.375rem }

.panel { grid-area: panel; display: grid; gap: 0.75rem; align-content: start }

.panel > section {
  padding: 0.875rem;
  border-radius: var(--radius);
  background: var(--card);
  box-shadow: 0 0 0 1px #8882;
}

.panel h2 { margin: 0 0.25rem 0.375rem; font-size: 1rem }

/* While a line of the tally picks out its parts in the picture, the rest are faded. */
.layer { transition: opacity 0.15s }
.layer.faded { opacity: 0.12 }

.help-dialog { width: min(96vw, 42rem); max-width: none }
.help-dialog h2:focus { outline: none }

.poster-dialog {
  width: min(96vw, max(32rem, (100dvh - 10rem) * 1184 / 824 + 3rem));
  max-width: none;
}

/* Download has the focus, so a short dialog would scroll to its end if that weren't in view. */
.poster-dialog > footer { position: sticky; bottom: 0 }

.poster {
  display: block;
  width: 100%;
  height: auto;
  border-radius: 6px;
  box-shadow: 0 0 0 1px #8884;
}

@media (width < 60rem) {
  .app {
    grid-template-columns: minmax(0, var(--stage-width));
    grid-template-areas: "masthead" "tools" "stage" "report" "panel";
    padding-inline: 0.625rem;
  }
}

@media (width < 36rem) {
  .masthead { display: grid; grid-template-columns: 1fr auto; gap: 0 0.5rem }
  .masthead h1 { grid-column: 1 / -1; font-size: 1.4rem }
  .masthead p { font-size: 0.85rem }

  /* Helium, Undo and Redo share a row with the inks, which leaves the last one for the other buttons. */
  .tools { gap: 0.5rem 0.25rem }
  .tools .segmented { display: flex; width: 100% }
  .sheet-buttons { display: contents }
  .tools .segmented button, .sheet-buttons > button { flex: auto }
  .sheet-buttons > button { padding-inline: 0.375rem }

  /* This leaves room for those three at the size that they have on a touch screen. */
  .inks { flex: 1 0 calc(100% - 13.5rem); justify-content: space-around; gap: 0.25rem }
  .helium { padding-inline-start: 0.375rem }
}

/* On a phone that's on its side, the tools go beside the stage so that all of it is in view. */
@media (height < 32rem) and (width > 36rem) {
  .app {
    grid-template-columns: minmax(0, calc((100dvh - 1.75rem) * 1184 / 712)) 10rem;
    grid-template-areas: "stage tools" "report report" "masthead masthead" "panel panel";
    padding: 0.5rem;
  }

  .stage { align-self: start }
  .tools { align-content: start; row-gap: 0.25rem }
  .tools .segmented { flex-direction: column; width: 100%; height: auto }
  .inks { gap: 0.375rem }
  .sheet-buttons { justify-content: center; row-gap: 0 }
}
