// The village, seen from above. Each piece is drawn around its own origin and then put in place.
import ./geometry { half_side }
import ./judge { Landmark }

const house_widths = [250, 190, 290, 210, 260, 180, 220]

pub view Village() {
  <defs>
    <pattern id="cobbles" width="96" height="64" patternUnits="userSpaceOnUse">
      <path class="cobbles" d="M0 1h96M0 33h96M12 1v32M60 1v32M36 33v32M84 33v32"/>
    </pattern>
  </defs>
  for side in 0..4 {
    <g transform="rotate({side * 90})"><Street side={side}/></g>
  }
  <rect class="paving" x={-half_side} y={-half_side} width={2 * half_side} height={2 * half_side}/>
  <rect
    fill="url(#cobbles)"
    x={-half_side}
    y={-half_side}
    width={2 * half_side}
    height={2 * half_side}
  />
  for radius in [230, 460, 690] { <circle class="inlay" r={radius}/> }
  <path class="wall" d="M-807 -807H807V807H-807Z"/>
}

// The houses along the north wall, and the orchard behind them.
view Street(side: Int) {
  for i in 0..7 {
    <g transform="translate({i * 330 - 990} {-1190 - (i + side) % 3 * 90})"><Tree radius={110}/></g>
  }
  for i, width in house_widths key i {
    left = house_widths[..i].sum() - half_side
    depth = 150 + (i + side) % 3 * 26
    <g class="house roof-{(i * 3 + side) % 4}" transform="translate({left} {-half_side - 14})">
      <rect class="roof" x="4" y={-depth} width={width - 8} height={depth} rx="5"/>
      <path class="tiles" d="M10 -16H{width - 10}M10 -34H{width - 10}M10 -52H{width - 10}"/>
      <rect class="shade" x="4" y={-depth} width={width - 8} height={depth / 2} rx="5"/>
      <rect class="chimney" x={40 + i * 53 % 90} y="-66" width="30" height="26" rx="3"/>
    </g>
  }
  <g transform="translate(-915 -915)"><Tree radius={105}/></g>
}

pub view DrawnLandmark(landmark: Landmark) {
  live circle = landmark.circle

  <g
    class="landmark {landmark.kind.name}"
    transform="translate({@circle.center.x} {@circle.center.y})"
  >
    <circle class="shadow" cx="7" cy="10" r={@circle.radius}/>
    match landmark.kind {
      :tower => <Tower radius={@circle.radius}/>
      :tree => <Tree radius={@circle.radius}/>
      :well => <Well radius={@circle.radius}/>
      :stall => <Stall radius={@circle.radius}/>
    }
  </g>
}

// These four fill a circle of radius 100, which is then scaled.
view Scaled(radius: Int, children: view()) {
  <g transform="scale({F64(radius) / 100.0})">children()</g>
}

view Tower(radius: Int) {
  <Scaled radius={radius}>
    <circle class="masonry" r="98"/>
    <circle class="battlements" r="90" pathLength="32"/>
    for i in 0..8 {
      <path
        class="tower-roof"
        class.lit={i % 2 == 0}
        d="M0 0L-31 -75H31Z"
        transform="rotate({i * 45})"
      />
    }
    <circle class="drum" r="50"/>
    <circle class="drum-studs" r="45" pathLength="20"/>
    <circle class="drum-skin" r="39"/>
    for side in [-1, 1] {
      <g class="drumstick" transform="scale({side} 1)">
        <path d="M-34 36L13 -14"/>
        <circle cx="14" cy="-15" r="8"/>
      </g>
    }
  </Scaled>
}

view Tree(radius: Int) {
  <Scaled radius={radius}>
    <circle class="leaves-dark" r="90"/>
    for i in 0..11 {
      <circle class="leaves-dark" cy="-72" r="28" transform="rotate({i * 33})"/>
    }
    for i in 0..6 {
      <circle
        class="leaves"
        cy="-44"
        r="36"
        transform="translate(-5 -6) rotate({i * 60 + radius})"
      />
    }
    <circle class="leaves-light" cx="-14" cy="-16" r="38"/>
    for i in 0..9 {
      <circle class="blossom" cy={-26 - i * 6} r="5" transform="rotate({i * 137 + radius})"/>
    }
  </Scaled>
}

view Well(radius: Int) {
  <Scaled radius={radius}>
    <circle class="masonry" r="98"/>
    <circle class="battlements" r="82" pathLength="20"/>
    <circle class="water" r="64"/>
    <path
      class="ripples"
      d="M-38 -8a40 40 0 0 1 30 -31M-18 0a18 18 0 0 1 18 -18M38 12a40 40 0 0 1 -22 25"
    />
  </Scaled>
}

view Stall(radius: Int) {
  <Scaled radius={radius}>
    <circle class="awning" r="98"/>
    <circle class="awning-stripes" r="49" pathLength="12"/>
    <circle class="masonry" r="11"/>
  </Scaled>
}
