.request { width: 40rem }
.letter { max-width: none; padding: 1.25rem; border-radius: var(--radius); background: var(--muted); white-space: pre-wrap }

/* Selecting everything gets only what would be printed. */
.request { -webkit-user-select: none; user-select: none }
h2, .letter { -webkit-user-select: text; user-select: text }

/* These are all the rules for printing a request. style.css leaves out the screen behind any dialog. */
@media print {
  .request { max-width: 100%; padding-bottom: 0 }
  .letter { padding: 0; background: none }
  .for-chair { display: none }
  /* Toasts and notices move into the open dialog. */
  .request > :global(:not(.stack)) { display: none !important }
}

/* A browser leaves out its header and its footer where the page has its own. */
html:has(.request) { page: request }
@page request { @top-center { content: "" } @bottom-center { content: "" } }
