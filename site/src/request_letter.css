.request { width: 40rem }
.letter { max-width: none; padding: 1.25rem; border-radius: var(--radius); background: var(--muted); white-space: pre-wrap }

/* Selecting everything gets only what would be printed. */
.request { -webkit-user-select: none; user-select: none }
h2, .letter { -webkit-user-select: text; user-select: text }

@media print {
  .request { max-width: 100%; padding-bottom: 0 }
  .letter { padding: 0; background: none }
  .buttons, .signature-note, .problem { display: none }
}
