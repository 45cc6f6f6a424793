.paste-dialog { width: min(44rem, 100vw - 2rem); max-width: none }
form { max-width: none }
p { margin: 0; overflow-wrap: anywhere }
.muted { font-size: 0.87rem }
textarea {
  width: 100%;
  height: min(16rem, 25dvh);
  font: 0.85rem/1.4 ui-monospace, monospace;
  white-space: pre;
}
footer p { flex: 1 1 16rem }
