/* The card's size mustn't depend on what it shows, or its buttons would move between presses. So
   the heading never wraps, and the choices have a fixed height, which a short window reduces. */
.picker {
  display: flex;
  flex-direction: column;
  gap: 0.1rem;
  width: min(21.5rem, 100vw - 1.5rem);
  max-height: calc(100dvh - 1rem);
  padding: 0.4rem;
  touch-action: manipulation;
}
header, footer { display: flex; align-items: center; justify-content: space-between; }
footer { flex-wrap: wrap; }
hgroup { flex: 1; overflow: hidden; white-space: nowrap; }
h2 { margin: 0; font-size: 1rem; }
p { margin: 0; font-size: 0.8rem; }

/* The padding leaves room for a button's focus ring. */
.synonyms, .mutations { height: 11.7rem; overflow-y: auto; margin-inline: -0.25rem; padding: 0.25rem; }
.synonyms { display: grid; grid-template-rows: repeat(3, minmax(2.9rem, 1fr)) 1.5rem; gap: 0.3rem; }
.synonym { justify-content: start; gap: 0.7rem; height: auto; padding: 0.15rem 0.6rem; }
.synonym, .mutation { background: #ffffff0d; }
.synonym:hover, .mutation:hover { background: #ffffff22; }
.synonym[aria-pressed="true"] { box-shadow: inset 0 0 0 1.5px var(--primary); }
.synonym small { margin-inline-start: auto; font-variant-numeric: tabular-nums; }

.mutations { display: grid; grid-template-columns: repeat(5, minmax(0, 1fr)); gap: 0.2rem; outline: none; }
.mutations > div { display: grid; gap: 0.2rem; }
h3 { margin: 0; font-size: min(0.75rem, 3.3vw); text-align: center; }
.mutation { flex-direction: column; gap: 0; height: auto; padding: 0; font-size: min(0.7rem, 3.1vw); }
.mutation :global(.word) { width: 2.1rem; height: 2.1rem; font-size: 0.6rem; }
