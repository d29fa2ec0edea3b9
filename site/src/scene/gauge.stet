// A ring round the hole that she has just emptied, with a notch for each drop that it can hold.
import ../rules/hole { Sip }

pub view Gauge(sip: Sip) {
  <g class="gauge" aria-hidden="true">
    <circle r="36"/>
    for drop in 0..sip.capacity {
      <path
        class="notch"
        class.sap={drop < sip.drops}
        d="M0-32v-8"
        transform="rotate({F64(drop) * 360.0 / F64(sip.capacity)})"
        style.animation-delay="{drop * 12}ms"
      />
    }
    <text x="50" y="12">"+{sip.drops}"</text>
  </g>
}
