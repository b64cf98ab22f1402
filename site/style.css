@import "stet/look";
@import "./styles/base.css";
@import "./styles/portraits.css";
@import "./styles/manners.css";
@import "./styles/queue.css";
@import "./styles/desk.css";
@import "./styles/register.css";
@import "./styles/dialogs.css";
@import "./styles/scales.css";
@import "./styles/post.css";
@import "./styles/welcome.css";

@palette { color: #7a2f4b; gray: warm }

:root {
  --font-sans: "Iowan Old Style", "Palatino Linotype", Palatino, Georgia, "Liberation Serif", serif;
  --font-heading: var(--font-sans);
  --font-size: 1rem;
  --radius: 6px;

  --night: #1d1527;
  --wall: #35284a;
  --baize: #23403c;
  --paper: #f7eed8;
  --paper-dark: #e9dbb9;
  --new-bond: #f9e4dc;
  --rule: #d2bf95;
  --ink: #2b2030;
  --faded-ink: #66564c;
  --handwriting: #23408a;
  --moonlight: #efe4cb;
  --brass: #e5bf66;
  --wax: #a12c3c;
  --moss: #2f6a43;
}
