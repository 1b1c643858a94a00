.hearing { flex: 1; display: flex; flex-direction: column; gap: 6px }
p, dl, dd, h2, h3, blockquote { margin: 0 }

header {
  display: grid;
  grid-template-columns: 1fr auto;
  align-items: center;
  padding-left: 12px;
  border-left: 5px solid;
}

header h2 { font-size: 1.5rem }
header p { grid-column: 1 / -1; font-size: 0.85rem; color: var(--faded-ink) }

.manner { padding: 2px 10px; border-radius: 1em; font-size: 0.82rem; font-weight: 600 }
.manner.open { background: #cfe6c3; color: #24511c }
.manner.civil { background: #d7e4e6; color: #234a55 }
.manner.wary { background: #f3dca4; color: #654409 }
.manner.secretive { background: #4a3438; color: #f6ecd9 }

.measure { display: flex; justify-content: space-between; align-items: baseline; gap: 8px }
.measure strong { font: 700 1.3rem var(--font-heading) }
.measure span { color: var(--faded-ink); font-size: 0.9rem }

/* The line's room is kept for it, so that an inspection moves no button under the pointer. */
.reckoning { min-height: 18px; margin-top: -8px; font-size: 0.9rem; font-weight: 600; line-height: 18px }
.reckoning p { color: #2d5560; animation: appear 0.4s }

.clues {
  display: grid;
  grid-template-columns: 3.2rem minmax(0, 1fr);
  gap: 2px 8px;
  padding: 6px 0;
  border-block: 1px solid var(--rule);
  font-size: 0.9rem;
}

.clues dt { color: var(--faded-ink); font: inherit }

.inquiries { display: grid; grid-template-columns: 1fr 1fr; gap: 6px }
.inquiries h3, .ask, .account { grid-column: 1 / -1 }
.inquiries h3 { display: flex; justify-content: space-between; font-size: 1rem }

.hours { display: flex; align-items: center; gap: 3px; font: 400 0.85rem var(--font-sans) }
.hours i { width: 11px; height: 11px; border-radius: 50%; background: #e5a02e; border: 1px solid #a9700f }
.hours i.spent { background: none; border-color: var(--rule) }
.hours span { margin-left: 4px }

.errand, .account { min-height: 46px; padding: 3px 10px; border-radius: 8px }

.errand {
  display: grid;
  grid-template-columns: 100%;
  align-content: center;
  gap: 1px;
  height: auto;
  border: 1px solid var(--rule);
  background: #fffaf0;
  color: inherit;
  text-align: left;
  white-space: normal;
  line-height: 1.25;
}

button.errand:enabled:hover { border-color: #a9700f; background: #fff3d6 }

/* What's inside a button comes from move_button.stet, so these rules have to reach past this file. */
.errand :global(b) { display: flex; align-items: center; gap: 6px; font-size: 0.9rem; font-weight: 600 }
.errand :global(i) { margin-left: auto; white-space: nowrap; font-size: 0.78rem; font-style: normal; color: #8a5a08 }
.errand :global(small) { font-size: 0.78rem; font-weight: 400; color: var(--faded-ink) }

.finding { background: #e9dfc9; border-color: transparent; animation: appear 0.4s }
.finding small { color: inherit }
.finding.telling { background: #2d5560; color: #f6ecd9 }

.send, .sent { border-color: #8fc3d4; background: #e3f2f6 }
.sent { border-color: transparent; background: #c4e3ec; animation: appear 0.4s }
.sent small { color: inherit }

/* The reason why water can't be sent has to stay easy to read. */
.send:disabled { border: 1px dashed var(--rule); background: none; opacity: 1 }
.send:disabled :global(b) { opacity: 0.5 }

.nothing-due { color: var(--faded-ink); font-size: 0.9rem }

.account {
  display: grid;
  align-content: center;
  border: 0;
  background: #e9dfc9;
  color: inherit;
  font: italic 1rem / 1.25 var(--font-heading);
  animation: appear 0.4s;
}

.ruling { display: grid; grid-template-columns: 1fr 1fr; gap: 8px; min-height: 62px; margin-top: auto }
.ruling button { display: grid; align-content: center; gap: 0; height: auto; border: 0; color: #fffaf0 }
.ruling button:hover { filter: brightness(1.12) }
.ruling button :global(b) { font: 700 1.15rem var(--font-heading) }
.ruling button :global(small) { color: inherit; font-weight: 400 }
.excuse { background: var(--excuse) }
.accuse { background: var(--accuse) }

.reply { grid-column: 1 / -1; display: grid; align-content: center; animation: appear 0.4s }
.reply span { font: italic 1rem / 1.25 var(--font-heading) }

@media (max-width: 350px) {
  .errand { padding-inline: 6px }
  .errand :global(b) { gap: 4px }
}
