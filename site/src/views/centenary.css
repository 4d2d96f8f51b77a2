.centenary {
  min-height: 100dvh;
  padding-bottom: 3rem;
  background: #d9cdb0;
}

nav {
  display: flex;
  flex-wrap: wrap;
  align-items: center;
  justify-content: center;
  gap: 0.5rem;
  max-width: 53.5rem;
  margin: 0 auto;
  padding: 0.75rem;
}

nav :is(a, button) { background: var(--paper) }

label {
  display: flex;
  align-items: center;
  gap: 0.5rem;
  margin-inline: auto;
  white-space: nowrap;
}

.illegible {
  max-width: 36rem;
  margin: 0 auto;
  padding-top: 20dvh;
}

@media print {
  .centenary {
    padding: 0;
    background: none;
  }

  nav { display: none }
}

@media (max-width: 600px) {
  label {
    order: 1;
    flex-basis: 100%;
    justify-content: center;
  }

  nav :is(a, button) {
    padding-inline: 0.6rem;
    font-size: 0.88rem;
  }
}
