@import "stet/look";

@palette { color: #f5b53f; gray: warm }

.dark {
  --font-heading: "Iowan Old Style", "Palatino Linotype", Palatino, "Liberation Serif", serif;
  --radius: 0.7rem;

  --background: #0f1f1a;
  --card: #172c25;
  --popover: #172c25;
  --border: #2c473d;
  --foreground: #f7f0df;
  --muted-foreground: #b4c5b5;
  --glass: #0f1f1ae6;

  --sap: #ffc445;
}
