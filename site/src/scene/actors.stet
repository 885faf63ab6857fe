// How each of the six factors looks when it's on.
import ./scenery { Cloud }

pub view Rain() {
  <g>
    <path fill="#27384d" opacity="0.26" d="M0 0h960v360H0z"/>
    <g class="downpour" stroke="#e3f1fa" stroke-width="1.5" stroke-linecap="round" opacity="0.6">
      for streak in 0..48 {
        <path d="M{streak * 23} {streak * 37 % 50 - 110}l-105 480" stroke-dasharray="14 46"/>
      }
    </g>
    <g fill="#74869a">
      for cloud in 0..7 {
        <Cloud x={cloud * 160} y={22 + cloud % 2 * 12} scale={1.7}/>
      }
    </g>
    <g fill="#5b6c81">
      for cloud in 0..6 {
        <Cloud x={80 + cloud * 170} y={52 - cloud % 3 * 10} scale={1.2}/>
      }
    </g>
  </g>
}

pub view Boats() {
  <g>
    <Boat x={270} y={172} scale={1.0} color="#c8503c"/>
    <Boat x={400} y={158} scale={0.7} color="#23466b"/>
    <Boat x={505} y={166} scale={0.82} color="#2f7d62"/>
  </g>
}

view Boat(x: Int, y: Int, scale: F64, color: Literal) {
  <g transform="translate({x} {y}) scale({scale})">
    <g class="bobbing" style.animation-delay="{-x}ms">
      <path fill="none" stroke="#2b3440" stroke-width="2" d="M12-12v-38M12-22l26-18v26"/>
      <path fill="#f6c445" d="M12-50l-13 4 13 4z"/>
      <path fill="#fffdf6" d="M-26-12v-20h24v20z"/>
      <path fill="#35566b" d="M-21-27h6v7h-6zM-12-27h6v7h-6zM-29-35H1v4h-30z"/>
      <path fill={color} d="M-40-13h50l34-6L32 2h-66z"/>
    </g>
    <path stroke="#e3f1fa" stroke-width="3" stroke-linecap="round" d="M-44 3h84"/>
  </g>
}

pub view Van() {
  <g transform="translate(628 238)">
    <ellipse cy="2" rx="56" ry="4" opacity="0.18"/>
    <path fill="#6d4a8f" d="M-52-8v-14l8-6 10-16q2-3 6-3h74q6 0 6 6v33z"/>
    <path fill="#cfe6ee" d="M-39-28l8-14h13v14z"/>
    <path fill="#ffd76a" d="M-52-21h5v5h-5z"/>
    <path fill="#fffdf6" d="M2-42q10 0 16 6 6-6 16-6-8 4-12 10l-4 5-4-5q-4-6-12-10z"/>
    <text x="17" y="-18" fill="#fffdf6" font-size="8" font-weight="700" text-anchor="middle">
      "FALCONRY"
    </text>
    for x in [-30, 30] {
      <circle cx={x} cy="-6" r="6" fill="#cfd3d4" stroke="#2b3440" stroke-width="6"/>
    }
    <Falconer/>
  </g>
}

view Falconer() {
  <g transform="translate(-78 4)" stroke-linecap="round">
    <path stroke="#3d3a35" stroke-width="5" d="M-3-2v-16M3-2v-16"/>
    <path stroke="#4d6339" stroke-width="13" d="M0-21v-10"/>
    <path stroke="#4d6339" stroke-width="4" d="M-3-33l-15-1"/>
    <circle cy="-43" r="5.5" fill="#e8b78f"/>
    <path fill="#5c4632" d="M-9-45h15q0-6-6-6t-9 6z"/>
    <path fill="#7a4e2d" d="M-25-48q5-6 8 0 4 5 4 15l-8-3q-3-6-1-10z"/>
  </g>
}

pub view Mower() {
  <g transform="translate(118 350)">
    <path fill="#a9d17c" d="M-160-14H-30V6h-130z"/>
    <g class="rumbling" stroke-linecap="round">
      <path fill="#39434e" d="M-74-10h34V0h-38zM-42-12h16v3h-16z"/>
      <path fill="none" stroke="#a9d17c" stroke-width="3" d="M-80-16l-5-5M-72-20l-2-7M-88-8l-7-2"/>
      <path stroke="#2b3440" stroke-width="3" d="M26-30v-15M4-30l-5-9"/>
      <path stroke="#23466b" stroke-width="11" d="M-14-32v-11"/>
      <path stroke="#23466b" stroke-width="4" d="M-12-43l11 4"/>
      <circle cx="-13" cy="-55" r="6" fill="#b97f56"/>
      <path fill="#f7f1e1" d="M-23-57h20l-5-6h-10z"/>
      <path fill="#e2762f" d="M-30-34h18l6 8 8-6h32q6 0 6 6v16h-70z"/>
    </g>
    <circle cx="-16" cy="-12" r="11" fill="#f6c445" stroke="#2b3440" stroke-width="9"/>
    <circle cx="28" cy="-5" r="6" fill="#f6c445" stroke="#2b3440" stroke-width="6"/>
  </g>
}

pub view Worms() {
  <g>
    for worm in 0..7 {
      <g transform="translate({430 + worm * 76} {338 + worm * 11 % 16})">
        <ellipse rx="13" ry="4" fill="#6b4a33"/>
        <g class="wriggling" style.animation-delay="{-worm * 370}ms">
          <path
            fill="none"
            stroke="#f3a0a6"
            stroke-width="6"
            stroke-linecap="round"
            d="M0-2q-7-6-1-11t9-9"
          />
          <circle cx="8.5" cy="-22.5" r="1" fill="#2b3440"/>
        </g>
      </g>
    }
  </g>
}

pub view Gulls() {
  <g>
    for gull in 0..17 {
      <StandingGull x={150 + gull * 293 % 770} y={256 + gull * 3} faces_left={gull % 3 == 0}/>
    }
    for gull in 0..9 {
      <FlyingGull x={190 + gull * 229 % 520} y={56 + gull * 47 % 66}/>
    }
  </g>
}

view StandingGull(x: Int, y: Int, faces_left: Bool) {
  <g transform="translate({x} {y}) scale({if faces_left { -1 } else { 1 }} 1)">
    <path stroke="#f0a63c" stroke-width="1.5" d="M-1 0v-8M3 0v-8"/>
    <g class="pecking" style.animation-delay="{-x * 13}ms">
      <path fill="#f6c445" d="M13-26l8 2-8 2z"/>
      <path fill="#ffffff" d="M-17-16l20-3q0-10 6-10t5 8q3 15-12 15-11 0-19-10z"/>
      <path fill="#aab6c2" d="M-17-17q14-5 23-2 0 9-8 8t-15-6z"/>
      <path fill="#2b3440" d="M-22-18l9 0 1 5z"/>
      <circle cx="10" cy="-25" r="1" fill="#2b3440"/>
    </g>
  </g>
}

view FlyingGull(x: Int, y: Int) {
  <g transform="translate({x} {y})">
    <g class="soaring" style.animation-delay="{-x * 7}ms">
      <path fill="#ffffff" d="M-22-2q13-12 22 0 9-12 22 0-13-5-20 5H-2q-7-10-20-5z"/>
      <path fill="#2b3440" d="M-24-1l7-5v3zM24-1l-7-5v3z"/>
    </g>
  </g>
}
