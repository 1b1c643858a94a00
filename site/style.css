@import "stet/look";

@palette { color: #2b6f80; gray: warm }

:root {
  --font-heading: "Iowan Old Style", "Palatino Linotype", Palatino, Georgia, "Liberation Serif", serif;
  --dusk: #1e1a20;
  --paper: #f6eedc;
  --ink: #2e241f;
  --faded-ink: #6b5a4c;
  --rule: #d3c3a5;
  --excuse: #33704f;
  --accuse: #a8402f;

  /* The picture is as large as the window's height allows, with the desk beside it. */
  --scene-width: clamp(640px, (100dvh - 176px) * 1000 / 720, 1240px);
  --desk-width: 390px;
}

html, body { background: var(--dusk) }

h1, h2, h3 { font-family: var(--font-heading); letter-spacing: 0 }

.game {
  max-width: calc(var(--scene-width) + var(--desk-width) + 48px);
  margin: 0 auto;
  padding: 0 16px 16px;
  background: none;
  color: #f6ecd9;
}

.masthead { display: flex; flex-wrap: wrap; align-items: center; gap: 4px 28px; min-height: 60px; padding: 8px 0 }
.masthead h1 { margin: 0 auto 0 0; font-size: 1.6rem }

.tools { display: flex }

.figures { display: flex; gap: 28px; margin: 0; line-height: 1.2 }
.figures dt { font-size: 0.75rem; font-weight: 400; color: #b9a999 }
.figures dd { margin: 0; font: 600 1.05rem var(--font-heading) }

.spread { display: grid; grid-template-columns: minmax(0, 1fr) var(--desk-width); grid-template-rows: auto 1fr; gap: 12px 16px }

/* The desk's height is steady, so that its buttons don't move under the pointer. */
.desk { grid-area: 1 / 2 / span 2; align-self: start; min-height: clamp(600px, 100dvh - 76px, 648px); transition: background-color 0.8s, color 0.8s }
.desk.night { background: #252b4a; color: #dfe4f7 }

.paper {
  display: flex;
  flex-direction: column;
  gap: 12px;
  padding: 18px;
  border-radius: 12px;
  background: var(--paper);
  color: var(--ink);
  outline: none;
}

.news { padding: 0 4px }
.news h2 { margin: 0 0 2px; font-size: 1rem; color: #f2b950 }
.news ul { columns: 2 18rem; margin: 0; padding-left: 1.1em; font-size: 0.9rem; color: #e4d7c3 }
.news li { margin: 0; break-inside: avoid }

.interlude { flex: 1; display: grid; align-content: center; gap: 8px; padding: 24px 12px; text-align: center }
.interlude h2 { font-size: 1.6rem }

.onward { width: 100%; min-height: 42px }
.onward:disabled { background: none; border: 1px dashed var(--rule); color: var(--faded-ink); opacity: 1 }

dialog.letter { width: min(36rem, 100% - 24px); max-width: none; background: var(--paper); color: var(--ink) }
dialog.letter::backdrop { background: rgb(20 16 24 / 0.45); backdrop-filter: none }
.letter h2 { font-size: 1.7rem; outline: none }
.letter h3 { margin-bottom: 0; font-size: 1.1rem }
.letter form { display: flex; flex-flow: row wrap; align-items: end; gap: 8px }
.letter form button { align-self: end; margin: 0 }
.letter p { color: inherit }
.welcome { flex: 1; display: flex; flex-direction: column; gap: 18px; padding: 14px 6px 4px }
.welcome p { margin: 0; font: 1.15rem / 1.45 var(--font-heading) }
.welcome h2 { margin: 0 }
.welcome form { margin-top: auto }
.letter label { width: 6rem; margin-right: auto }

.appendix { display: grid; grid-template-columns: minmax(0, 1fr); gap: 16px; margin-top: 16px }
.appendix h2 { margin: 0; font-size: 1.4rem }

.revisit { display: flex; flex-wrap: wrap; align-items: center; align-self: start; gap: 4px 12px }
.revisit > span { font: 600 1rem var(--font-heading); color: #f2b950 }
.revisit [role="tablist"] { flex: 1 1 32rem; display: flex; flex-wrap: wrap; gap: 4px; margin: 0; border: 0; box-shadow: none }

.revisit [role="tab"] {
  flex: 1 0 auto;
  justify-content: center;
  min-width: 36px;
  min-height: 32px;
  height: auto;
  padding: 0 8px;
  border: 0;
  border-radius: 6px;
  box-shadow: none;
  background: #3a3038;
  color: #f6ecd9;
}

.revisit [role="tab"][aria-selected="true"] { background: #f2b950; color: #2c1e12 }

[role="tooltip"] { white-space: pre-line }

.outcome { padding: 2px 10px; border-radius: 1em; font-size: 0.8rem; font-weight: 600; white-space: nowrap }

.legend { display: flex; flex-wrap: wrap; gap: 2px 18px; margin: 0; padding: 0; list-style: none }
.legend li { display: flex; align-items: center; gap: 6px; margin: 0 }
.legend i { width: 12px; height: 12px; border-radius: 3px }

/* The outcomes of a judgment, and of sending water. */
.believed, .caught, .eased { background: #cfe6c3; color: #24511c }
.merciful, .sent_back { background: #d3e4ea; color: #234a55 }
.fooled, .pardoned, .harsh, .hoarder { background: #f3dca4; color: #654409 }
.wronged, .cellared { background: #f0c3b6; color: #7c2416 }

@keyframes appear { from { opacity: 0 } }

@media (min-width: 1600px) and (min-height: 920px) {
  :root { --scene-width: 1125px; --desk-width: 488px }
  .desk { zoom: 1.25 }
}

@media (max-width: 900px) {
  .game { padding: 0 8px 8px }
  .spread { grid-template-columns: minmax(0, 1fr); gap: 8px }
  .masthead { column-gap: 8px }
  .masthead h1 { font-size: 1.3rem }
  .figures { order: 1; width: 100%; justify-content: space-between }
  .paper { padding: 14px }
  .desk { grid-area: auto; order: 1; min-height: 0 }
  .desk:has(.hearing) { min-height: 620px }
  .welcome { gap: 10px; padding: 0 }
  .welcome p { font-size: 1rem; line-height: 1.35 }
  .revisit [role="tab"] { flex-basis: 12%; min-width: fit-content }
}

/* A hearing's lines begin to wrap here. */
@media (max-width: 350px) { .desk:has(.hearing) { min-height: 670px } }
