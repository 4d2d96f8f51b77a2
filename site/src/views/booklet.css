.booklet {
  max-width: 52rem;
  margin: 0 auto;
  background: var(--paper);
  box-shadow: 0 4px 30px #0003;
  font-size: 1.1rem;
  line-height: 1.5;
  counter-reset: chapter;
  print-color-adjust: exact;
}

h1, h2, p, ul { margin: 0 }

ul {
  padding: 0;
  list-style: none;
}

.cover {
  --badge-size: 22rem;
  display: grid;
  justify-items: center;
  gap: 0.9rem;
  padding: 3rem clamp(2rem, 9vw, 5rem);
  outline: 5px double var(--gilt);
  outline-offset: -1.1rem;
  background: radial-gradient(circle at 50% 45%, #35604f, var(--baize) 70%);
  color: var(--paper);
  text-align: center;
}

.years {
  color: var(--gilt);
  letter-spacing: 0.3em;
}

h1 {
  letter-spacing: 0;
  color: var(--gilt);
  font-size: clamp(2rem, 6vw, 3.1rem);
  line-height: 1.1;
}

h1 small {
  display: block;
  color: var(--paper);
  font-size: 0.5em;
  font-style: italic;
  font-weight: 400;
}

.formal { font-style: italic }

.formal b {
  display: block;
  font-style: normal;
  font-weight: 400;
  text-wrap: balance;
}

.verdict {
  padding-top: 0.9rem;
  border-top: 1px solid #dcb75c66;
  text-wrap: balance;
}

.verdict b {
  display: block;
  color: var(--gilt);
  font-size: 1.25rem;
}

.bookplate {
  --portrait-size: 4rem;
  display: grid;
  justify-items: center;
  gap: 0.35rem;
  width: min(34rem, 100% - 2rem);
  margin: 3rem auto 0;
  padding: 1.5rem;
  border: 4px double var(--claret);
  background: #fffdf6;
  text-align: center;
  break-inside: avoid;
}

.bookplate h2 { font-size: 2rem }
.citation { font-style: italic }

.bookplate ul {
  display: grid;
  gap: 0.3rem;
  margin-top: 0.5rem;
  color: var(--faint-ink);
  font-size: 0.9rem;
  line-height: 1.25;
}

.chapter {
  padding: 3rem clamp(1.25rem, 8vw, 5rem) 0;
  counter-increment: chapter;
}

.chapter h2 {
  margin-bottom: 1.1rem;
  font-size: 1.7rem;
  text-align: center;
  break-inside: avoid;
  break-after: avoid;
}

.chapter h2::before {
  content: "Chapter " counter(chapter, upper-roman);
  display: block;
  color: var(--claret);
  font-size: 0.75rem;
  letter-spacing: 0.2em;
  text-transform: uppercase;
}

.foreword::first-letter {
  margin-right: 0.4rem;
  color: var(--claret);
  font-weight: 700;
  initial-letter: 2;
}

.annals li {
  margin-bottom: 0.6rem;
  padding-left: 3.2rem;
  text-indent: -3.2rem;
}

.annals b {
  display: inline-block;
  width: 2.95rem;
  color: var(--claret);
  text-indent: 0;
}

.lapsed, .rivals {
  display: grid;
  grid-template-columns: repeat(auto-fit, minmax(15rem, 1fr));
  gap: 0.7rem 1.5rem;
  font-size: 1rem;
  line-height: 1.25;
}

.lapsed li {
  --seal-size: 2rem;
  display: flex;
  gap: 0.6rem;
  margin: 0;
  break-inside: avoid;
}

.lapsed small {
  display: block;
  color: var(--faint-ink);
}

.rivals li {
  --badge-size: 10rem;
  display: grid;
  align-content: start;
  justify-items: center;
  text-align: center;
  break-inside: avoid;
}

footer {
  padding: 3.5rem 1.5rem 2.5rem;
  color: var(--faint-ink);
  font-size: 0.9rem;
  font-style: italic;
  text-align: center;
}

@media print {
  .booklet { box-shadow: none }

  /* On a short page, the badge shrinks to make room for the words. */
  .cover {
    display: flex;
    flex-direction: column;
    align-items: center;
    max-height: 100vh;
    break-inside: avoid;
  }

  .cover :global(.club-badge) {
    flex-shrink: 1;
    min-height: 0;
  }
}
