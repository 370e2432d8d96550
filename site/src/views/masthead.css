header { display: flex; flex-wrap: wrap; align-items: center; gap: 4px 20px }
h1 { margin-right: auto; font-size: 28px; text-shadow: 0 2px 10px #04222f }

.rounds { display: flex; gap: 4px; max-width: 100%; margin: 0; padding: 3px; overflow-x: auto; border: 0; box-shadow: none }

.rounds :global([role="tab"]) {
  flex: none;
  height: auto;
  min-height: 38px;
  padding: 3px 12px;
  border: 0;
  border-radius: 10px;
  background: #05263866;
  box-shadow: none;
  color: #cfe8ec;
  font-size: 13px;
}

.rounds :global([role="tab"]:hover) { background: #052638aa }
.rounds :global([role="tab"][aria-selected="true"]) { background: var(--deep); box-shadow: 0 0 0 1.5px var(--mint); color: var(--foam) }
.round { display: flex; flex-direction: column; align-items: center; gap: 3px; line-height: 1.2 }

/* It's the label that's scrolled into sight, so this takes in its tab and the edge of the next. */
.round { scroll-margin: 16px 40px }

@media (width < 1100px) {
  h1 { font-size: 24px }
  header { column-gap: 8px }
  .rounds { order: 1; flex-basis: 100% }
}
