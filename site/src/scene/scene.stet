// A picture of the airfield on one day.
import ../rules/factor { Day, Factor }
import ../words { describe_day }
import ./actors { Boats, Gulls, Mower, Rain, Van, Worms }
import ./scenery { Cloud, Land, Sea }

// `children` is the caption.
pub view Scene(day: Day, children: view()) {
  <figure class="scene">
    <svg
      viewBox="0 0 960 360"
      preserveAspectRatio="xMinYMid slice"
      role="img"
      aria-label={describe_day(day)}
    >
      <circle class="sun" class.is-hidden={day.has(:rain)} cx="860" cy="56" r="28"/>
      <g fill="#ffffff" opacity="0.8">
        <Cloud x={330} y={44} scale={0.8}/>
        <Cloud x={620} y={72} scale={0.6}/>
        <Cloud x={915} y={78} scale={0.7}/>
      </g>
      <Sea/>
      <Actor factor={:boats} day={day}><Boats/></Actor>
      <Land/>
      <Actor factor={:rain} day={day}><Rain/></Actor>
      <Actor factor={:van} day={day}><Van/></Actor>
      <Actor factor={:gulls} day={day}><Gulls/></Actor>
      <Actor factor={:worms} day={day}><Worms/></Actor>
      <Actor factor={:mowing} day={day}><Mower/></Actor>
    </svg>
    <figcaption>children()</figcaption>
  </figure>
}

// An actor stays in the picture while it's off, so that it can fade in and out.
view Actor(factor: Factor, day: Day, children: view()) {
  <g class="actor {factor.name}" class.is-on={day.has(factor)} data-factor={factor.name}>
    children()
  </g>
}
