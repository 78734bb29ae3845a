/* On a phone, the four fits take two rows. */
@media (width < 30rem) {
  .segmented { display: grid; grid-template-columns: 1fr 1fr; width: 100%; height: auto; }
}
