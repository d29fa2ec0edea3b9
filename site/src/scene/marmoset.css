@media (prefers-reduced-motion: no-preference) {
  .tail { transform-origin: -62px 104px; animation: sway 2.6s ease-in-out infinite alternate; }
  .eyes { animation: blink 4.5s infinite; }
}

@keyframes sway {
  from { transform: rotate(-5deg); }
  to { transform: rotate(7deg); }
}

@keyframes blink {
  0%, 94%, 100% { transform: scaleY(1); }
  97% { transform: scaleY(0.1); }
}
