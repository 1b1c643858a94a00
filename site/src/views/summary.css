.summary { flex: 1; display: flex; flex-direction: column; justify-content: space-between; gap: 16px; animation: appear 1.2s }
p, h2, h3, dl, dd, ul { margin: 0 }
h3 { margin-bottom: 8px; font-size: 1.05rem }

header { display: grid; gap: 6px; padding-top: 6px; text-align: center }
header h2 { font-size: 1.9rem; outline: none }
header p:first-child, small { color: var(--faded-ink); font-size: 0.85rem }
.epitaph { font: italic 1.05rem / 1.35 var(--font-heading) }

/* The four outcomes of an excuse are in one row, and the three of an accusation in the next. */
.tally { display: grid; grid-template-columns: repeat(12, minmax(0, 1fr)); gap: 6px }
.tally div { grid-column: span 4; display: flex; flex-direction: column-reverse; justify-content: flex-end; padding: 8px 2px; border-radius: 8px; text-align: center }
.tally div:nth-child(-n + 4) { grid-column: span 3 }
.tally dt { color: inherit; font-size: 0.78rem; font-weight: 400; line-height: 1.2 }
.tally dd { font: 700 1.6rem / 1.1 var(--font-heading) }

.rival { display: grid; grid-template-columns: 1.25fr 1fr 1fr; align-items: center; gap: 6px; margin-bottom: 6px; font-size: 0.85rem }
.rival b { font-weight: 600 }

.gauge {
  padding: 4px 8px;
  border-radius: 5px;
  background: linear-gradient(to right, var(--fill) var(--share), #e9dfc9 0);
  white-space: nowrap;
}

.harvest { --fill: #a9d18e }
.trust { --fill: #f2c466 }

.again { min-height: 44px }

.shares { display: flex; height: 28px; border-radius: 6px; overflow: hidden }
.shares i { flex-basis: 0 }
.tank-books { color: var(--faded-ink) }
