.picker { display: grid; gap: 0.35rem; width: 17.5rem; padding: 0.4rem; }
header, footer { display: flex; align-items: center; justify-content: space-between; }
hgroup { flex: 1; }
h2 { margin: 0; font-size: 1rem; }
p { margin: 0; font-size: 0.8rem; }
.synonym { justify-content: start; gap: 0.7rem; height: auto; padding: 0.15rem 0.6rem; background: #ffffff0d; }
.synonym:hover { background: #ffffff22; }
.synonym[aria-pressed="true"] { box-shadow: inset 0 0 0 1.5px var(--primary); }
.synonym small { margin-inline-start: auto; font-variant-numeric: tabular-nums; }

.word { display: inline-grid; place-items: center; width: 2.6rem; height: 2.6rem; color: #081225; font-size: 0.7rem; }
.word-unknown { clip-path: circle(42%); }
.word-plentiful { clip-path: inset(14% 8% round 0.4rem); }
.word-scarce { clip-path: polygon(50% 0, 92% 32%, 92% 68%, 50% 100%, 8% 68%, 8% 32%); }
.word-rare {
  clip-path: polygon(50% 0, 64% 16%, 85% 15%, 84% 36%, 100% 50%, 84% 64%, 85% 85%, 64% 84%,
    50% 100%, 36% 84%, 15% 85%, 16% 64%, 0 50%, 16% 36%, 15% 15%, 36% 16%);
}
