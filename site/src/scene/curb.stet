// The road, the sidewalk and what stands on it.
import ../rules/street { Prop, Street }
import ./geometry { center, frame }

// The scenery runs this far past the play area, to fill a window of any shape.
const beyond = 1500.0

pub view Curb(street: Street) {
  area = frame(street.area)
  curb = frame(street.cab.cabin).bottom()
  (left, width) = (area.x - beyond, area.width + 2.0 * beyond)

  <defs>
    <pattern id="slabs" x="50" y="50" width="100" height="100" patternUnits="userSpaceOnUse">
      <rect width="100" height="100" fill="#3b4159"/>
      <rect x="2" y="2" width="96" height="96" rx="5" fill="#4b526d"/>
      <path d="M22 30h3M70 18h2M58 72h3M18 80h2M84 58h2" stroke="#5b6381" stroke-width="2"/>
    </pattern>
    <pattern id="tarmac" x="50" y="50" width="100" height="100" patternUnits="userSpaceOnUse">
      <rect x="2" y="2" width="96" height="96" rx="5" fill="#fff" opacity="0.035"/>
    </pattern>
    <radialGradient id="glow">
      <stop offset="0" stop-color="#ffd98a" stop-opacity="0.36"/>
      <stop offset="1" stop-color="#ffd98a" stop-opacity="0"/>
    </radialGradient>
  </defs>
  <rect x={left} y={-beyond} width={width} height={beyond + curb} fill="#1d2233"/>
  <rect x={area.x} y={area.y} width={area.width} height={curb - area.y} fill="url(#tarmac)"/>
  <rect x={left} y={curb} width={width} height={beyond} fill="url(#slabs)"/>
  <rect x={left} y={curb} width={width} height="24" fill="#1d2233"/>
  <rect x={left} y={curb + 24.0} width={width} height="11" fill="#7d85a3"/>
  <path class="lane" d="M{left} {area.y - 14.0}h{width}"/>
  <ellipse cx={area.x + area.width / 2.0} cy={curb + 110.0} rx="520" ry="330" fill="url(#glow)"/>

  // Whatever is out of the bass's reach is in shadow.
  <path
    class="shadow"
    d="M{left} {-beyond}h{width}v{3.0 * beyond}h{-width}z M{area.x} {area.y}v{area.height}h{area.width}v{-area.height}z"
  />
  for prop in street.props { <Furniture prop={prop}/> }
}

view Furniture(prop: Prop) {
  at = center(prop.cell)

  <g class="furniture" transform="translate({at.x} {at.y + 8.0})">
    <ellipse cx="4" cy="7" rx="34" ry="32" fill="#000" opacity="0.3"/>
    match prop.fixture {
      :hydrant => {
        <rect x="-36" y="-9" width="72" height="18" rx="5" fill="#a8322f"/>
        <rect x="-10" y="0" width="20" height="35" rx="5" fill="#a8322f"/>
        <circle r="26" fill="#e04b41"/>
        <circle r="16" fill="#f0705f" stroke="#a8322f" stroke-width="3"/>
        <path d="M0-7 7-2 4 6H-4L-7-2z" fill="#7e2224"/>
      }
      :lamp => {
        <circle r="150" fill="url(#glow)"/>
        <path d="M-13-31h26l18 18v26l-18 18h-26l-18-18v-26z" fill="#1c3a35"/>
        <circle r="23" fill="#ffeab0"/>
        <path d="M-23 0h46M0-23v46" stroke="#1c3a35" stroke-width="4"/>
        <circle r="8" fill="#1c3a35"/>
      }
      :mailbox => {
        <rect x="-30" y="-30" width="60" height="60" rx="10" fill="#24509e"/>
        <rect x="-30" y="-22" width="60" height="20" fill="#3669c4"/>
        <rect x="-19" y="9" width="38" height="9" rx="3" fill="#12295a"/>
        <rect x="-11" y="12" width="22" height="13" fill="#f7efdc" transform="rotate(-6)"/>
      }
    }
  </g>
}
