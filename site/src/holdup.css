.holdup { position: absolute; inset: 0; display: grid; place-items: center; pointer-events: none }

.slip {
  display: grid;
  gap: 0.7rem;
  justify-items: center;
  max-width: min(30rem, 94%);
  padding: clamp(0.7rem, 3vw, 1.75rem);
  text-align: center;
  background: #fdeea6;
  box-shadow: 0 4px 12px #0003;
  rotate: -1.2deg;
  pointer-events: auto;
}

.slip h2 { font-size: clamp(1.15rem, 3vw, 1.6rem) }

/* A name in braces can be of any length. */
.slip p { overflow-wrap: anywhere; max-height: min(12rem, 30vw); overflow-y: auto }

.characters {
  display: flex;
  flex-wrap: wrap;
  justify-content: center;
  gap: 4px;
  max-height: min(8rem, 19vw);
  overflow-y: auto;
  margin: 0;
  padding: 0;
  list-style: none;
}

.characters li {
  min-width: 1.5em;
  margin: 0;
  border-radius: 4px;
  background: #fffa;
  font: clamp(0.85rem, 2.4vw, 1.35rem) / 1.5 var(--font-heading);
}
