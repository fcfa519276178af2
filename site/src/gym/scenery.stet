// The parts of the gym that nobody can land on.
import ./picture { floor_top, height, width }

pub view Scenery() {
  <Floor/>
  <rect width={width} height={floor_top} fill="#f7ecd4"/>
  <rect y="178" width={width} height={floor_top - 178.0} fill="#9ccbc0"/>
  <rect y="172" width={width} height="7" fill="#5f9f95"/>
  <rect y={floor_top - 9.0} width={width} height="10" fill="#8a5a36"/>
  for x in [330, 890, 1450, 2010] { <HighWindow x={x}/> }
  for x in [600, 700, 1720, 1820] { <WallBars x={x}/> }
  <Basket/>
  <Generator/>
  <Goal/>
  <Bunting/>
}

view Floor() {
  <pattern id="boards" width="360" height="48" patternUnits="userSpaceOnUse">
    <rect width="360" height="48" fill="#e9bd80"/>
    <path d="M0 0h210v16H0zM120 32h190v16H120z" fill="#edc58c"/>
    <path d="M60 16h200v16H60z" fill="#e5b678"/>
    <path d="M0 0h360M0 16h360M0 32h360M210 0v16M60 16v16M260 16v16M120 32v16" stroke="#d6a465"/>
  </pattern>
  <rect y={floor_top} width={width} height={height - floor_top} fill="url(#boards)"/>
  <g fill="none" stroke-width="4" opacity="0.55">
    <path d="M20 292H2620M20 616H2620M1320 292V616" stroke="#fff"/>
    <ellipse cx="1320" cy="454" rx="170" ry="102" stroke="#fff"/>
    <path
      d="M0 318H330a250 136 0 0 1 0 272H0M2640 318H2230a250 136 0 0 0 0 272H2640"
      stroke="#cf5b45"
    />
  </g>
}

view HighWindow(x: Int) {
  <g transform="translate({x} 0)">
    <path d="M40 275h200l130 240h-200z" fill="#fffbe0" opacity="0.2"/>
    <rect y="46" width="200" height="104" rx="6" fill="#c5e7f7"/>
    <path d="M{20 + x % 70} 104a14 14 0 0 1 14-16a20 20 0 0 1 38-2a12 12 0 0 1 10 18z" fill="#fff"/>
    <path d="M0 150v-14q24-26 50-4q30-18 56 4q44-36 94-2v16z" fill="#a3d3a0"/>
    <path d="M0 46h200v104H0zM67 46v104M133 46v104" fill="none" stroke="#fffdf6" stroke-width="7"/>
    <rect x="-10" y="151" width="220" height="7" rx="3" fill="#dcc9a3"/>
  </g>
}

view WallBars(x: Int) {
  <g transform="translate({x} 0)" stroke="#c9935a" stroke-linecap="round">
    for y in 72..250 by 19 { <path d="M0 {y}h92" stroke-width="4.5"/> }
    <path d="M0 58V264M92 58V264" stroke="#b07a45" stroke-width="8"/>
  </g>
}

view Basket() {
  <g transform="translate(1270 56)" fill="none" stroke="#d9603f" stroke-width="4">
    <rect x="-62" width="124" height="80" rx="6" fill="#fff" stroke="#cfc4ab"/>
    <rect x="-22" y="34" width="44" height="34"/>
    <path d="M-22 74l10 36l12-34l12 34l10-36M-12 76l12 34l12-34" stroke="#a59b86" stroke-width="2"/>
    <ellipse cy="72" rx="25" ry="6"/>
  </g>
}

// The science club's Van de Graaff generator is the cause of it all.
view Generator() {
  <g transform="translate(70 0)">
    <rect x="-9" y="130" width="18" height="130" fill="#eef5f7" stroke="#8b9aa5" stroke-width="2"/>
    <circle cy="108" r="35" fill="#bcc8d2" stroke="#8b9aa5" stroke-width="2"/>
    <path
      d="M-22 104a23 23 0 0 1 20-19"
      fill="none"
      stroke="#fff"
      stroke-width="6"
      stroke-linecap="round"
    />
    <path
      class="crackle"
      d="M38 88l14-12l1 12l16-12M-38 88l-10-14l-4 11l-11-14M42 120l13 2l-5 9l17 3"
    />
    <rect x="-46" y="244" width="92" height="44" rx="6" fill="#4a5568"/>
    <text class="notice" y="263">"SCIENCE CLUB"</text>
    <text class="notice" y="278">"DO NOT TOUCH"</text>
  </g>
}

view Goal() {
  <pattern id="net" width="14" height="14" patternUnits="userSpaceOnUse">
    <path d="M0 0l14 14M14 0l-14 14" stroke="#6f8a86" opacity="0.5"/>
  </pattern>
  <path d="M2300 276V112h280V276" fill="url(#net)" stroke="#fff" stroke-width="10"/>
  <path
    d="M2300 276V112h280V276"
    fill="none"
    stroke="#d9603f"
    stroke-width="10"
    stroke-dasharray="22"
  />
}

view Bunting() {
  <pattern id="bunting" width="220" height="60" patternUnits="userSpaceOnUse">
    <path d="M0 2q110 30 220 0" fill="none" stroke="#a8987a" stroke-width="1.5"/>
    <path d="M14 5l28 6l-19 22z" fill="#ec7fa4"/>
    <path d="M68 15l28 2l-16 25z" fill="#f6c24b"/>
    <path d="M124 17l28-2l-12 27z" fill="#52b5a6"/>
    <path d="M178 11l28-6l-9 28z" fill="#7d9fe0"/>
  </pattern>
  <rect width={width} height="60" fill="url(#bunting)"/>
}
