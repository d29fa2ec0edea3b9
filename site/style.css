@import "stet/look";

@palette { color: #f5b53f; gray: warm }

:root {
  --font-heading: "Iowan Old Style", "Palatino Linotype", Palatino, "Liberation Serif", serif;
  --radius: 0.7rem;
  --font-size: 15px;
}

:root:has(.dark), .dark {
  --background: #0f1f1a;
  --card: #172c25;
  --popover: #172c25;
  --secondary: #27443a;
  --muted: #1d362d;
  --accent: #2c4d41;
  --border: #2c473d;
  --foreground: #f7f0df;
  --muted-foreground: #b4c5b5;
  --glass: #0f1f1ae6;

  --sap: #ffc445;
  --paper: #f3e7c9;
  --ink: #3a2716;
}

h2, h3 { font-family: var(--font-heading); letter-spacing: 0; }
