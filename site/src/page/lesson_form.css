/* The fields scroll, and the buttons stay in sight. */
.lesson-form { display: flex; flex-direction: column; gap: 0.6rem; min-height: 0; max-width: none; }
h2, p, footer { margin: 0; }
.fields { display: grid; gap: 1rem; overflow-y: auto; margin-inline: -0.3rem; padding: 0.3rem; }
.fields > div, .strand { display: grid; gap: 0.3rem; }
fieldset { display: grid; gap: 0.8rem; min-width: 0; }
textarea { min-height: 3.5rem; }
.letters { font-family: ui-monospace, monospace; }
.explanation { line-height: 1.1; overflow-wrap: anywhere; }
.preview { display: flex; flex-wrap: wrap; }
.preview :global(.word) { width: 2.1rem; height: 2.1rem; font-size: 0.6rem; }
#readers { width: 5rem; }

/* A row has one bead's three words. */
.carriers { display: grid; grid-template-columns: repeat(3, minmax(0, 1fr)); gap: 0.3rem 0.6rem; align-items: start; }
.carriers > div { display: grid; grid-template-columns: 2.6rem minmax(0, 1fr); align-items: center; column-gap: 0.2rem; }
.carriers input { min-width: 0; max-width: 4.5rem; padding-inline: 0.3rem; text-align: center; }
.carriers .explanation { grid-column: 1 / -1; }
footer p { flex-basis: 100%; font-size: 0.85rem; }
.copied { display: grid; gap: 0.3rem; flex-basis: 100%; min-width: 0; }

/* That would leave too little of the fields on a short screen, so there it all scrolls. */
@media (max-height: 480px) {
  .lesson-form { flex: none; }
  .fields { overflow-y: visible; }
}
