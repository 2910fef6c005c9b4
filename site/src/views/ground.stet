// Draws a scene. The camera is high in the stands, square of the wicket.
import ../cricket/squads { Team }
import ../replay/scene { Figure, Point, Scene, crease, rope }

// How much the ground is foreshortened from there.
const tilt = 0.46

fn screen_y(point: Point) -> F64 { point.y * tilt - point.z }

pub view Ground(scene: Scene, batting: Team, label: Str) {
  <svg viewBox="-84 -46 168 92" role="img" aria-label={label}>
    <g transform="scale({scene.zoom}) translate({-scene.focus.x} {-screen_y(scene.focus)})">
      <Stadium/>
      <Wicket x={-crease} is_broken={false}/>
      <Wicket x={crease} is_broken={scene.is_wicket_broken}/>
      for figure in scene.figures {
        <Person
          figure={figure}
          team={if figure.role == :batter { batting } else { batting.opponent() }}
        />
      }
      <Flight trail={scene.trail}/>
    </g>
  </svg>
}

view Stadium() {
  <defs>
    <pattern id="crowd" width="16.5" height="11" patternUnits="userSpaceOnUse">
      for seat in 0..88 {
        <circle
          class="fan fan-{seat * seat * 31 % 97 % 7}"
          cx={0.5 + F64(seat % 11) * 1.5 + F64(seat / 11 % 2) * 0.6}
          cy={0.6 + F64(seat / 11) * 1.37 + F64(seat * 7 % 4) * 0.1}
          r="0.42"
        />
      }
    </pattern>
    <pattern id="mown" width="16" height="10" patternUnits="userSpaceOnUse">
      <rect width="16" height="10" fill="#2c8a46"/>
      <rect width="8" height="10" fill="#33964e"/>
    </pattern>
    <radialGradient id="floodlight">
      <stop offset="0.42" stop-color="#060a16" stop-opacity="0"/>
      <stop offset="1" stop-color="#060a16" stop-opacity="0.95"/>
    </radialGradient>
  </defs>
  <ellipse cy="-5" rx="150" ry="80" fill="#141c36"/>
  <ellipse cy="-5" rx="150" ry="80" fill="url(#crowd)"/>
  <ellipse class="tier" cy="-4" rx="91" ry="46"/>
  <ellipse class="tier" cy="-6" rx="112" ry="60"/>
  <ellipse cy="-1" rx="73" ry={73.0 * tilt + 0.6} fill="#0b1124"/>
  <ellipse class="boards" cy="-0.7" rx="71.5" ry={71.5 * tilt + 0.4}/>
  <ellipse rx="70" ry={70.0 * tilt} fill="url(#mown)"/>
  <ellipse class="rope" rx={rope} ry={rope * tilt}/>
  <ellipse class="circle" rx="37" ry={28.0 * tilt}/>
  <ellipse cy="-3" rx="152" ry="84" fill="url(#floodlight)"/>
  <rect x="-12" y="-1.4" width="24" height="2.8" fill="#d8c48c"/>
  <path class="crease" d="M-8.8 -1.7v3.4M8.8 -1.7v3.4M-10 -1.1v2.2M10 -1.1v2.2"/>
}

view Wicket(x: F64, is_broken: Bool) {
  <g class="wicket" class.broken={is_broken} transform="translate({x} 0)">
    if is_broken {
      <path d="M-0.3 -0.2l-0.2 -1.8M0 0l1.2 -1.4M0.3 0.2l1.8 -0.6M0.8 -2.8l0.5 -0.3M1.9 -2.2l0.5 0.2"/>
    } else {
      <path d="M-0.3 -0.2v-1.8M0 0v-1.8M0.3 0.2v-1.8"/>
    }
  </g>
}

view Person(figure: Figure, team: Team) {
  (step, lift) = (figure.stride * 0.8, figure.reach * 2.3)

  <g
    class="person {figure.role.name} team-{team.name}"
    transform="translate({figure.at.x} {screen_y(figure.at)})"
  >
    <ellipse class="shadow" rx="1.1" ry="0.3"/>
    <path class="legs" d="M{step - 0.3} -0.2L0 -1.8L{0.3 - step} -0.2"/>
    <path class="body" d="M0 -1.9V-2.8"/>
    if figure.role == :batter {
      <g transform="translate(0 -2.6) rotate({figure.reach * 150.0 - 25.0})">
        <path class="arms" d="M0 0V0.9"/>
        <path class="bat" d="M0 1.1V2.6"/>
      </g>
    } else {
      <path
        class="arms"
        d="M{-0.75 - step * 0.3} {-1.9 - lift}L-0.3 -2.9H0.3L{0.75 + step * 0.3} {-1.9 - lift}"
      />
    }
    <circle class="head" cy="-3.7" r="0.45"/>
  </g>
}

view Flight(trail: [Point]) {
  ball = trail.last() else return

  <polyline class="trail" points={trail.map(point => "{point.x},{screen_y(point)}").join(" ")}/>
  <ellipse class="shadow" cx={ball.x} cy={ball.y * tilt} rx="0.5" ry="0.2"/>
  <path class="ball" d="M{ball.x} {screen_y(ball)}h0.01"/>
}
