@import "stet/look";

@palette { color: #b8402c; gray: warm }

/* Each file of views has a sheet of its own beside it. This one has what they share. */
:root {
  --font-heading: "Iowan Old Style", "Palatino Linotype", Palatino, Georgia, "Liberation Serif", serif;
  --radius: 10px;
  --ink: #3a2a1e;
  --linen: #fffaf0;
  --good: #1f8a4c;
  --bad: #d11a2a;
}

:root, body { background: light-dark(#f8f0df, #1d1a21) }

/* The one toast has a Dismiss button already. */
.toast-dismiss { display: none }

.troupe-poppy { --troupe: #d9482b }
.troupe-lupin { --troupe: #2f6fd0 }
.troupe-broom { --troupe: #dfa100 }
.troupe-iris { --troupe: #8347c2 }
.troupe-fern { --troupe: #4c9a2a }
.troupe-rose { --troupe: #e8679f }
.troupe-sage { --troupe: #13979a }
.troupe-tansy { --troupe: #ef7d1a }
.troupe-elder { --troupe: #3c4268 }
.troupe-hazel { --troupe: #8c5a35 }
