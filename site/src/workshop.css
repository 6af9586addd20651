.desk {
  display: grid;
  grid-template-columns: minmax(0, 1fr) 28rem;
  gap: 1.25rem;
  align-items: start;
}

@media (max-width: 60rem) {
  .desk { grid-template-columns: minmax(0, 1fr) }
}
