@import "stet/look";

@palette { color: #b4482f; gray: warm }

:root {
  --font-heading: "Iowan Old Style", "Palatino Linotype", Palatino, Georgia, "Liberation Serif", serif;
  --radius: 10px;
  --paper: light-dark(#f8f1e3, #1d1b26);
  --panel: light-dark(#fffcf5, #2a2736);

  /* The pictures keep these two in light and dark alike. */
  --ink: #33293a;
  --cream: #fff6e0;
}

html, body { background: var(--paper) }
h1, h2, h3 { font-family: var(--font-heading) }

/* Whatever belongs to a balloon takes its colors from one of these. */
.ruby { --tint: #dc3f3a; --shade: #96201f }
.sol { --tint: #f5b120; --shade: #8f5a00 }
.luna { --tint: #2f78dc; --shade: #17468c }
.nova { --tint: #a04fd0; --shade: #642588 }

.picture {
  display: block;
  width: 100%;
  border-radius: 14px;
  box-shadow: 0 1px 2px #3b2a1633, 0 8px 24px -10px #3b2a1666;
  user-select: none;
}

@container picture (width < 380px) {
  .picture { border-radius: 6px }
}

.at-dawn { --sky-top: #a5c1f0; --sky-bottom: #ffdcb8 }
.at-noon { --sky-top: #66aeea; --sky-bottom: #dcf1f5 }
.at-dusk { --sky-top: #9090d6; --sky-bottom: #ffc896 }
