.tools { display: flex; flex-wrap: wrap; align-items: center; gap: 0.5rem; color: var(--paper) }

button { border-color: transparent; background: #ffffff1f; color: inherit }
button:hover:enabled { background: #ffffff38 }
.tools :focus-visible { outline: 2px solid var(--paper); outline-offset: 2px }
