.replies { display: grid; grid-template-columns: minmax(0, 1fr); gap: 1.25rem; align-items: start }
#readings { --gap: 0.6rem; outline: none }
textarea { height: 12rem; max-height: none; field-sizing: fixed }
.starting-day { align-items: end }
.starting-day p { flex: 1 1 10rem; font-size: 0.9rem }

@media (min-width: 52rem) {
  .replies { grid-template-columns: minmax(0, 2fr) minmax(0, 3fr) }
  .paste { position: sticky; top: 1rem }
  textarea { height: min(34rem, 100dvh - 17rem) }
}
