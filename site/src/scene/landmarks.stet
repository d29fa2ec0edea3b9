// A drawing of each landmark, about 80 units across and centered on the origin.
import ../rules/trunk { Landmark }

pub view LandmarkArt(landmark: Landmark) {
  <g stroke-linecap="round" stroke-linejoin="round">
    match landmark {
      :orchid => <Orchid/>
      :fungus => <Fungus/>
      :fern => <Fern/>
      :butterfly => <Butterfly/>
      :bromeliad => <Bromeliad/>
      :frog => <Frog/>
      :snail => <Snail/>
      :berries => <Berries/>
      :beetle => <Beetle/>
      :cobweb => <Cobweb/>
    }
  </g>
}

view Orchid() {
  <path d="M0 44Q-34 46-42 18Q-14 20 0 44Q14 20 42 18Q34 46 0 44" fill="#4f9a4c"/>
  <path d="M0 44V0" stroke="#4f9a4c" stroke-width="4"/>
  for angle in [0, 140, 220] {
    <path d="M0 0Q-17-20 0-38Q17-20 0 0" fill="#e58ad0" transform="rotate({angle})"/>
  }
  for angle in [-75, 75] {
    <path d="M0 0C-28-16-14-38 0-38S28-16 0 0" fill="#fbc4ec" transform="rotate({angle})"/>
  }
  <path d="M0-6C14-4 14 18 0 22C-14 18-14-4 0-6" fill="#a82382"/>
  <circle r="4.5" fill="#ffe680"/>
}

view Fungus() {
  for shelf in ["translate(6 26) scale(0.75)", "translate(-6 2)", "translate(10 -22) scale(0.7)"] {
    <g transform={shelf}>
      <path d="M-36 4Q0 30 36 4z" fill="#4a2410"/>
      <path d="M-38 2C-30-22 30-22 38 2C26 15-26 15-38 2" fill="#ffe3b3"/>
      <path d="M-34-1C-26-21 26-21 34-1C22 9-22 9-34-1" fill="#f07f2a"/>
      <path d="M-21-9C-14-19 14-19 21-9C12-2-12-2-21-9" fill="#c4501b"/>
    </g>
  }
}

view Fern() {
  for angle in [-52, 52, -25, 25, 0] {
    <g
      transform="translate(0 36) rotate({angle}) scale({1.0 - F64(angle.abs()) / 220.0})"
      fill={if angle.abs() == 25 { "#5fb04e" } else { "#96dc6c" }}
    >
      <path d="M-1.5 0L0-82L1.5 0z"/>
      for leaflet in 0..7 {
        <path
          d="M0 0Q-10 2-16-9Q-5-9 0 0Q5-9 16-9Q10 2 0 0"
          transform="translate(0 {-22 - leaflet * 9}) scale({1.0 - F64(leaflet) * 0.09})"
        />
      }
    </g>
  }
}

view Butterfly() {
  for mirror in [-1, 1] {
    <g transform="rotate(14) scale({mirror} 1)" stroke="#14172b" stroke-width="3.5">
      <path d="M1 0C32-4 38 16 24 28C12 36 2 20 1 0" fill="#2b83f0"/>
      <path d="M1-2C8-26 30-36 40-28C42-8 28 4 1 2" fill="#4cc3ff"/>
      <path d="M1-12Q3-26 10-32" fill="none" stroke-width="1.5"/>
      <path d="M32-23v0M31-15v0" stroke="white"/>
      <ellipse ry="14" rx="2" fill="#14172b"/>
    </g>
  }
}

view Bromeliad() {
  <g transform="translate(0 30)">
    for angle in [-88, 88, -62, 62, -36, 36] {
      <path
        d="M0 4Q-14-20 0-48Q14-20 0 4"
        fill="#3f9464"
        stroke="#1f5c3c"
        transform="rotate({angle})"
      />
    }
    for tier in reverse 0..3 {
      <path
        d="M0 0Q-18-10-24-34L-7-22L0-42L7-22L24-34Q18-10 0 0"
        fill="hsl({354 + tier * 16} 88% 56%)"
        transform="translate(0 {tier * -22}) scale({1.0 - F64(tier) * 0.2})"
      />
    }
  </g>
}

view Frog() {
  <g transform="rotate(-18)">
    for mirror in [-1, 1] {
      <path
        d="M8 18L29 6L22 30L33 35m-11-5l5 11M10-8L24-10L28-24l7-4m-7 4l-2-8"
        fill="none"
        stroke="#e9bd12"
        stroke-width="6"
        transform="scale({mirror} 1)"
      />
    }
    <path d="M0-33C14-31 16-18 14-12C22 8 10 27 0 27S-22 8-14-12C-16-18-14-31 0-33" fill="#ffe433"/>
    <path d="M-11-23v0M11-23v0M-5-5h3M7 6v2M-6 13v0" stroke="#1c1a12" stroke-width="9"/>
    <path d="M-12-25v0M10-25v0" stroke="white" stroke-width="3"/>
  </g>
}

view Snail() {
  <g transform="rotate(-35)">
    <path d="M-42 22Q-10 8 18 8Q20-8 30-8Q42-6 36 12Q32 24 14 24z" fill="#cfc8b4"/>
    <path d="M28-6L24-22M33-6L41-20" stroke="#cfc8b4" stroke-width="3.5"/>
    <circle cx="-6" cy="-6" r="24" fill="#fff6e6"/>
    <path
      d="M-6-6a4 4 0 0 1 8 0a9 9 0 0 1-18 0a14 14 0 0 1 28 0a20 20 0 0 1-16 21"
      fill="none"
      stroke="#c25f45"
      stroke-width="4"
    />
  </g>
}

view Berries() {
  <path d="M0-24Q-16-48-40-30Q-22-12 0-24Q18-48 38-34Q24-12 0-24" fill="#6bb552"/>
  for i, (x, y) in [(0, 30), (-9, 16), (9, 16), (-17, 1), (17, 1), (0, 2), (-9, -13), (9, -13)]
      key i {
    <circle cx={x} cy={y} r="10" fill="#8a55e0" stroke="#35176e" stroke-width="1.5"/>
    <circle cx={x - 3} cy={y - 3} r="2.5" fill="#e2ccff"/>
  }
}

view Beetle() {
  for mirror in [-1, 1] {
    <g transform="rotate(24) scale({mirror} 1)" stroke="#0c2624" stroke-width="3">
      <path d="M10-14L24-20L26-32M16 0L30-2L36 6M14 14L28 20L28 34M3-28Q12-36 6-44" fill="none"/>
      <path d="M0-30C10-30 16-18 14-10H0z" fill="#12988a" stroke-width="1.5"/>
      <path d="M0-11H16C26 10 14 32 0 34z" fill="#2fe0b8" stroke-width="1.5"/>
      <path d="M11-3Q14 8 9 19" fill="none" stroke="#d2fff0"/>
    </g>
  }
}

view Cobweb() {
  <g fill="none" stroke="#f6f8ff" stroke-width="1.5">
    for angle in 10..370 by 45 {
      <path d="M0 0V-46M0-13Q4-9 9-9M0-24Q7-17 17-17M0-36Q11-26 25-25" transform="rotate({angle})"/>
    }
  </g>
  <path d="M0 0l20 20M20 0L0 20M-3 7l26 6M-3 13l26-6" stroke="#1c1410" stroke-width="2"/>
  <circle cx="10" cy="10" r="6" fill="#1c1410"/>
}
