// The marmoset, who clings to the left of the origin and looks over her shoulder.

const tail = "M-62 104C-66 140-84 160-70 190S-30 204-40 182"

// The outline of a tuft of fur, whose points alternate between two radii.
fn ruff(inner: F64, outer: F64, tufts: Int) -> Text {
  corners = List.filled_by(tufts * 2, i => {
    angle = (F64(i) * 180.0 / F64(tufts)).to_radians()
    radius = if i % 2 == 0 { outer } else { inner }
    "{(radius * angle.cos()).to_fixed(1)},{(radius * angle.sin()).to_fixed(1)}"
  })

  corners.join(" ")
}

// `stretch` runs from 0 while she's at rest to 1 at the top of a leap.
pub view Marmoset(stretch: F64, is_drinking: Bool) {
  <g class="marmoset" stroke-linecap="round" stroke-linejoin="round" aria-hidden="true">
    <ellipse
      cx={-54.0 + stretch * 14.0}
      cy={68.0 + stretch * 30.0}
      rx="34"
      ry="54"
      fill="#1a0e0540"
    />
    <g class="tail" fill="none" stroke-width="13">
      <path d={tail} stroke="#d9b06a"/>
      <path d={tail} stroke="#4a3520" stroke-dasharray="5 8" stroke-linecap="butt"/>
    </g>
    <g transform="translate(-62 66)"><Body stretch={stretch}/></g>
    <g transform="translate(-60 14) rotate(8)"><Head is_drinking={is_drinking}/></g>
  </g>
}

view Body(stretch: F64) {
  live hand = -34.0 - stretch * 22.0
  live foot = 46.0 + stretch * 26.0

  for mirror in [-1, 1] {
    <g transform="scale({mirror} 1)" fill="none">
      <path d="M14-20L33-12L39 {@hand}" stroke="#b98f4e" stroke-width="11"/>
      <path d="M10 28L33 {16.0 + stretch * 26.0}L31 {@foot}" stroke="#b98f4e" stroke-width="14"/>
      <path
        d="M39 {@hand}l-5-9m5 9l2-11m-2 11l8-7M31 {@foot}l12 0m-12 0l10 7m-10-7l3 11"
        stroke="#f2bf5e"
        stroke-width="4.5"
      />
    </g>
  }
  <polygon points={ruff(26.0, 28.5, 22)} fill="#c9a05c" transform="scale(1 1.6)"/>
  <ellipse rx="15" ry="36" fill="#a8834a"/>
  <path
    d="M-16-14v34M-8-18v52M0-14v52M8-18v52M16-14v34"
    stroke="#6b512c"
    stroke-width="2"
    stroke-dasharray="4 8"
  />
}

pub view Head(is_drinking: Bool) {
  <polygon points={ruff(33.0, 39.0, 20)} fill="#a8834a" transform="scale(1.05 0.94)"/>
  <polygon points={ruff(28.0, 34.0, 17)} fill="#e2bc76" transform="scale(1.05 0.94)"/>
  <path d="M0-10C10-22 26-12 21 3C19 16 8 22 0 22S-19 16-21 3C-26-12-10-22 0-10" fill="#f8e7c4"/>
  <g class="eyes">
    for x in [-10, 10] {
      <circle cx={x} cy="-2" r="6.6" fill="#8a4a14"/>
      <circle cx={x} cy="-2" r="4.8" fill="#170d06"/>
      <circle cx={x - 2} cy="-4" r="1.8" fill="white"/>
    }
  </g>
  if is_drinking { <path d="M0 14v5" stroke="#ec7b83" stroke-width="6"/> }
  <path d="M-3.5 6h7L0 10z" fill="#5c3a22" stroke="#5c3a22"/>
  <path d="M-7 13Q-3 16 0 11Q3 16 7 13" fill="none" stroke="#5c3a22" stroke-width="1.5"/>
}
