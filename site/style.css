@import "stet/look";

@palette { color: #ffc35c; gray: cool }

:root {
  --radius: 14px;
  --font-sans: ui-rounded, "Nunito", "Trebuchet MS", system-ui, sans-serif;
  --font-heading: "Iowan Old Style", Georgia, serif;

  --night: #131a38;
  --ink: #1b1622;
  --cream: #fff5e2;
  --mist: #b9c4e2;
  --gold: #ffc35c;
  --alarm: #ff8d7a;
  --panel: rgb(14 19 42 / 0.86);
  --panel-edge: rgb(185 196 226 / 0.2);
}

body {
  background: var(--night);
}

@media (prefers-reduced-motion: reduce) {
  * {
    animation: none !important;
    transition: none !important;
  }
}

.panel {
  z-index: 1;
  padding: 0.55rem 0.8rem;
  border: 1px solid var(--panel-edge);
  border-radius: var(--radius);
  background: var(--panel);
}

/* The question before a delete, and the message about a link, which stays clear of the buttons. */
dialog.confirm { background: var(--night); color: var(--cream); overflow-wrap: anywhere }
dialog.confirm h2 { font-family: var(--font-heading) }
.toasts { --toasts-inset: auto 0.5rem min(10rem, 50dvh) auto }
