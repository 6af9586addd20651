.landing { scroll-margin: 0.5rem }

.landing:focus-visible {
  border-radius: 8px;
  outline: 2px solid var(--brass);
  outline-offset: 2px;
}
