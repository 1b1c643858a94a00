.stories { display: grid; gap: 14px }
h2, h3, p { margin: 0 }
h2 { font-size: 1.5rem }

.story {
  display: grid;
  grid-template-columns: 1fr auto;
  align-items: center;
  gap: 2px 8px;
  padding-left: 10px;
  border-left: 4px solid;
  font-size: 0.86rem;
  line-height: 1.35;
}

.story h3 { font-size: 1.05rem }
.story p, .legend { grid-column: 1 / -1 }
.story p { color: var(--faded-ink) }
.reception { margin-top: 4px }
.legend { column-gap: 12px }

.cellars { padding-top: 10px; border-top: 1px solid var(--rule); font-size: 0.86rem; line-height: 1.35 }
