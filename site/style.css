@import "stet/look";

@palette { color: #1f5f8b; gray: warm; buttons: ink }

:root {
  --font-heading: Charter, "Bitstream Charter", "Iowan Old Style", Cambria, "DejaVu Serif", serif;
  --radius: 7px;
  --paper: light-dark(#f7f3ea, #171512);
  --tape: #f7c928;
  --tape-ink: #2a2208;
}

body { background: var(--paper); }

/* A strip of measuring tape, with three lengths of mark. */
.tape-edge {
  height: 20px;
  background:
    linear-gradient(90deg, var(--tape-ink) 1px, transparent 0) 0 0 / 64px 15px repeat-x,
    linear-gradient(90deg, var(--tape-ink) 1px, transparent 0) 0 0 / 32px 10px repeat-x,
    linear-gradient(90deg, var(--tape-ink) 1px, transparent 0) 0 0 / 8px 6px repeat-x,
    var(--tape);
}

.page {
  display: grid;
  grid-template-columns: minmax(0, 1fr);
  gap: 1.25rem 2rem;
  align-items: start;
  max-width: 88rem;
  margin-inline: auto;
  padding: 1.25rem clamp(0.75rem, 2.5vw, 2rem) 3rem;
}

@media screen and (min-width: 900px) {
  .page { grid-template-columns: 22rem minmax(0, 1fr); }
}

.masthead {
  display: flex;
  flex-wrap: wrap;
  grid-column: 1 / -1;
  gap: 0.75rem;
  align-items: center;
  justify-content: space-between;
}

h1 { font-size: 1.9rem; font-weight: 700; }
h2 { font-size: 1.3rem; font-weight: 700; }
main, main section { display: grid; grid-template-columns: minmax(0, 1fr); gap: 0.85rem; }
main { gap: 2rem; }
.caution { font-size: 0.85rem; }
.mistakes { padding: 2rem; border: 1px dashed var(--input); border-radius: 12px; }
