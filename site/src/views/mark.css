.mark {
  padding: 0 0.6em;
  border-radius: 1em;
  background: #dcd2bc;
  color: var(--ink);
  font-weight: 700;
  text-align: center;
  white-space: nowrap;
}
.dead-end { background: var(--ink); color: var(--cream); box-shadow: 0 0 0 1px light-dark(transparent, #fff6e066) }
.homeward { background: #1f7040; color: white }
