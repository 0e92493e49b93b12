.settings {
  display: grid;
  grid-template-columns: repeat(auto-fit, minmax(min(100%, 32rem), 1fr));
  gap: 0.75rem;
}

.day-off { display: grid; grid-template-columns: 1fr auto; align-items: end; gap: 0.5rem }
.day-off button { align-self: end }
