import ./rules/doors { Door, Stage, doors_outgrown_next }

// Every door to scale, with the shrimp's body inside each one that's an exit.
pub view Gauge(stage: Stage, exits: [Door], is_molting: Bool) {
  <svg class="gauge" viewBox="0 0 112 14" aria-hidden="true">
    for i, door in Door.all key i {
      <g
        class.lost={not exits.has(door)}
        class.closing={is_molting and exits.has(door) and doors_outgrown_next(stage).has(door)}
        transform="translate({i * 14 + 6} 7)"
      >
        <circle class="door" r={F64(door.width) / 2.0 + 0.25}/>
        if exits.has(door) {
          <circle class="body" r={F64(stage.width) / 2.0}/>
        } else {
          <path d="M -1.3 -1.3 L 1.3 1.3 M -1.3 1.3 L 1.3 -1.3"/>
        }
      </g>
    }
  </svg>
}
