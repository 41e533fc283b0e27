.word { display: inline-grid; place-items: center; width: 2.6rem; height: 2.6rem; color: #081225; font-size: 0.7rem; }
.word-unknown { clip-path: circle(42%); }
.word-plentiful { clip-path: inset(14% 8% round 0.4rem); }
.word-scarce { clip-path: polygon(50% 0, 92% 32%, 92% 68%, 50% 100%, 8% 68%, 8% 32%); }
.word-rare {
  clip-path: polygon(50% 0, 64% 16%, 85% 15%, 84% 36%, 100% 50%, 84% 64%, 85% 85%, 64% 84%,
    50% 100%, 36% 84%, 15% 85%, 16% 64%, 0 50%, 16% 36%, 15% 15%, 36% 16%);
}
