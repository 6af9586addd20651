.desk, .evidence {
  display: grid;
  grid-template-columns: minmax(0, 1fr);
  gap: 1.25rem;
}

.desk { align-items: start }

/* The cabinet arranges itself by the width of this column. */
.evidence { container-type: inline-size }

@media (min-width: 56rem) {
  .desk { grid-template-columns: minmax(0, 1fr) clamp(22rem, 33vw, 28rem) }
}
