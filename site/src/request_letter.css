.request { width: 40rem }
.letter { max-width: none; padding: 1.25rem; border-radius: var(--radius); background: var(--muted); white-space: pre-wrap }

@media print {
  .letter { padding: 0; background: none }
  .buttons, .signature-note { display: none }
}
