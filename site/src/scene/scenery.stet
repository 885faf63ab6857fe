// The parts of the picture that are there every day. The picture is 960 wide and 360 high.

pub view Cloud(x: Int, y: Int, scale: F64) {
  <path
    transform="translate({x} {y}) scale({scale})"
    d="M-60 16a16 16 0 0 1 4-31 24 24 0 0 1 44-12 20 20 0 0 1 36 6 19 19 0 0 1 34 12 13 13 0 0 1-2 25z"
  />
}

pub view Sea() {
  <g>
    <path fill="#93b9b8" d="M470 142q70-34 150-20t150-16 190 6v40H470z"/>
    <path fill="#4f9bb5" d="M0 140h960v80H0z"/>
    <path
      stroke="#a9d6df"
      stroke-width="2"
      stroke-linecap="round"
      d="M150 152h26m60 30h30m70-32h22m70 36h34m40-32h24m-330 22h18m390-8h26"
    />
    <path fill="#e9e2cf" d="M0 122h84l16 14 6 16 14 12H0z"/>
    <path fill="#79a85f" d="M0 112q50-6 84 10l4 5q-40-8-88 0z"/>
    <path fill="#fffdf6" d="M38 116l4-46h12l4 47z"/>
    <path fill="#d5533f" d="M40 94l1-11h14l1 11zM39 62l9-9 9 9zM38 69h20v3H38z"/>
    <path fill="#ffd76a" d="M43 62h10v7H43z"/>
  </g>
}

pub view Land() {
  <g>
    <path fill="#ecdcae" d="M0 200q250-4 430-8t250-32 280-14v90H0z"/>
    <path fill="#8dbb66" d="M0 207q250-3 434-8t250-33 276-16v210H0z"/>
    <path fill="#76aa56" d="M0 300h960v60H0z"/>
    <path fill="#b9b8ad" d="M560 214h400v36H520z"/>
    <Hangar/>
    <Tower/>
    <Windsock/>
    <Runway/>
    for tuft in 0..24 {
      <path
        transform="translate({tuft * 41 + 8} {324 + tuft * 17 % 33})"
        stroke="#5c9144"
        stroke-width="2"
        stroke-linecap="round"
        d="M0 0l-4-7M2 0v-9M4 0l4-7"
      />
    }
  </g>
}

view Runway() {
  <g>
    <path fill="#56606b" d="M44 244h916v62H10z"/>
    <g fill="none" stroke="#eef0ea">
      <path stroke-width="2" d="M48 248h912M18 302h942"/>
      <path stroke-width="4" d="M52 257h52M47 266h54M42 275h56M37 284h58M32 293h60"/>
      <path stroke-width="3" stroke-dasharray="44 34" d="M140 275h820"/>
    </g>
  </g>
}

// The plane waits by the hangar.
view Hangar() {
  <g transform="translate(868 216)">
    <path fill="#c8503c" d="M-74 0v-32q74-58 148 0V0z"/>
    <path
      fill="none"
      stroke="#8f3728"
      stroke-width="5"
      stroke-linecap="round"
      d="M-77-31q77-61 154 0"
    />
    <path fill="#42302e" d="M-52 0v-34H52V0z"/>
    <g transform="translate(0 6)">
      <path stroke="#2b3440" stroke-width="2" d="M-20 2l-3 12M-10 2l-13 12M40 0v12M-42-14v22"/>
      <circle fill="#2b3440" cx="-23" cy="15" r="4"/>
      <circle fill="#2b3440" cx="40" cy="13" r="2.5"/>
      <path fill="#f6c445" d="M-40-3q0-8 16-8l6-7H2l8 7 24 2 8-14h7L46 0-8 5q-32 2-32-8z"/>
      <path fill="#35566b" d="M-20-10l4-5H0l5 5z"/>
      <path stroke="#fffdf6" stroke-width="4" stroke-linecap="round" d="M-24-19H8"/>
    </g>
  </g>
}

view Tower() {
  <g transform="translate(742 216)">
    <path fill="#f7f1e1" d="M-32 0v-34h14v-48h36v48h14V0z"/>
    <path fill="#ddd3ba" d="M8-82h10v48h14V0H8z"/>
    <path fill="#35566b" d="M-22-84l-5-22h54l-5 22zM-24-24h9v10h-9zM-8-18H2V0H-8zM-9-66h8v12h-8z"/>
    <path stroke="#f7f1e1" stroke-width="2" d="M-8-84l-2-22M8-84l2-22"/>
    <path fill="#c8503c" d="M-31-106l7-7h48l7 7zM-27-85h54v5h-54z"/>
    <path stroke="#2b3440" stroke-width="2" d="M10-113v-20M4-127h12"/>
  </g>
}

view Windsock() {
  <g transform="translate(150 234)">
    <path stroke="#fffdf6" stroke-width="3" stroke-linecap="round" d="M0 0v-52"/>
    <path fill="#f0783c" d="M2-53l42 9v6L2-38z"/>
    <path fill="#fffdf6" d="M12-51l9 2v11h-9zM29-47l8 1.6V-38h-8z"/>
  </g>
}
