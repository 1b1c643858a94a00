p, dd { margin: 0 }

/* The pointer meets only the button's parts, so the long tooltip never opens between two jars. */
.record { display: flex; align-items: stretch; gap: 0; width: fit-content; max-width: 100%; height: auto; min-height: 0; margin: -5px -2.5px; padding: 0; outline-offset: -2px; pointer-events: none }
.record > * { padding: 5px 0; cursor: pointer; pointer-events: auto }

.jar { width: 23px; min-width: 0; padding-inline: 2.5px }

.jar span {
  display: flex;
  align-items: end;
  height: 22px;
  border: 1px solid var(--rule);
  border-radius: 3px;
  background: #fffaf0;
}

.opener { flex: none; display: grid; place-items: center; width: 22px }
.record[aria-expanded="true"] .opener { rotate: 180deg }

.notes { grid-column: 1 / -1; display: grid; gap: 4px; margin-top: 6px; font-size: 0.85rem; line-height: 1.3 }
.notes b { font-weight: 600 }

.record i { flex: 1; background: #4db4d6 }
.record .excused { border: 2px solid var(--excuse) }
.record .accused { border: 2px dashed var(--accuse) }
