// Drawings of rhythms. They have no viewBox, so that their dots stay round at any width.
import ./diagram { Mark }
import ./rhythm { Time }

// One rhythm on a line. The note at `sounding` is lit.
pub view Strip(times: [Time], label: Str, sounding: Int? = none) {
  <svg class="strip" role="img" aria-label={label}>
    <Row marks={diagram.spread(times)} y={14} sounding={sounding}/>
  </svg>
}

view Row(marks: [Mark], y: Int, sounding: Int?) {
  <line class="rail" x1="0" x2="100%" y1={y} y2={y}/>
  for i, mark in marks key i {
    <circle
      class={mark.role.name}
      class.sounding={sounding == i}
      cx="{mark.x.to_fixed(1)}%"
      cy={y}
      r="5"
    />
  }
}
