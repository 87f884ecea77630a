main {
  max-width: 72rem;
  margin-inline: auto;
  padding: 0 clamp(.75rem, 3vw, 2rem) 4rem;
}
