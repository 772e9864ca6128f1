/* The page is as wide as lets the pictures and the controls all fit the window's height. */
main {
  display: grid;
  gap: 12px;
  max-width: clamp(860px, (100dvh - 300px) * 2.34 + 48px, 1600px);
  margin: auto;
  padding: 12px 16px;
}

header { display: flex; align-items: center; gap: 8px }
hgroup { flex: 1 }
.score { display: flex; gap: 16px }

.pictures { display: grid; grid-template-columns: 1fr 1fr; gap: 16px }
