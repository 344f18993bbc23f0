.aiming { display: grid; gap: 0.75rem }
.aiming span { display: flex; justify-content: space-between }
.aiming b { font-variant-numeric: tabular-nums }
.aiming input { width: 100% }

.actions { display: grid; gap: 0.5rem; grid-template-columns: 1fr 1fr }
.actions button { padding-inline: 0.5rem; white-space: nowrap }

/* On a phone, most throws are made on the cloth, so Undo belongs right under it. */
@media (max-width: 720px) {
  .actions { order: -1 }
}
