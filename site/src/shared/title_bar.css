/* This keeps Close at the top right, however long the title is. */
header {
  display: flex;
  flex-wrap: nowrap;
  align-items: start;
  justify-content: space-between;
}
