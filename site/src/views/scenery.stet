// The grass and the obstacles. Their colors are in styles/ring.css.
import ../rules/geometry { ring_height, ring_width }
import ../rules/obstacle { Obstacle, bar_reach, tunnel_radius, wing_reach }
import ./svg { placed, polyline, posed }

const grid = 500

pub view Grass() {
  <g aria-hidden="true">
    <rect class="grass" width={ring_width} height={ring_height}/>
    for x in 0..ring_width by 2 * grid {
      <rect class="mown" x={x} width={grid} height={ring_height}/>
    }
    for y in 0..ring_height by 2 * grid {
      <rect class="mown" y={y} width={ring_width} height={min(grid, ring_height - y)}/>
    }
    for x in grid..ring_width - grid / 2 by grid {
      <text class="ruler" x={x + 15} y="55">"{x / 100} m"</text>
    }
    for y in grid..ring_height by grid {
      <text class="ruler" x="18" y={y - 15}>"{y / 100} m"</text>
    }
  </g>
}

pub view ObstacleDrawing(obstacle: Obstacle, number: Int) {
  live approach = -obstacle.reach() - 45.0

  match obstacle.kind {
    :jump => <Jump obstacle={obstacle}/>
    :tunnel => <Tunnel obstacle={obstacle}/>
  }
  <path
    class="way-in"
    d="M-14 -26L16 0L-14 26"
    transform={posed(obstacle.point_at(@approach), obstacle.heading_at(@approach))}
  />
  <g class="cone" transform={placed(obstacle.marker())}>
    <circle r="44"/>
    <text>"{number}"</text>
  </g>
}

view Jump(obstacle: Obstacle) {
  <g class="jump" transform={posed(obstacle.center, F64(obstacle.heading))}>
    <path class="halo" d="M0 {-wing_reach}V{wing_reach}"/>
    <path class="bar" d="M0 {-bar_reach}V{bar_reach}"/>
    <path class="bar stripes" d="M0 {-bar_reach}V{bar_reach}"/>
    <path class="wings" d="M0 {-wing_reach}V{-bar_reach}M0 {bar_reach}V{wing_reach}"/>
  </g>
}

view Tunnel(obstacle: Obstacle) {
  live spine = polyline(obstacle.spine())

  <g class="tunnel" stroke-width={2.0 * tunnel_radius}>
    <polyline class="halo" points={@spine}/>
    <polyline class="tube" points={@spine}/>
    <polyline class="ribs" points={@spine}/>
  </g>
}
