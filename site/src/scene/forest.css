svg { position: absolute; inset: 0; width: 100%; height: 100%; }
.day { transition: opacity 600ms, translate 600ms; }
.layer-far { opacity: 0.4; }
.layer-middle { opacity: 0.8; }
