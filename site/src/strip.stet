// Drawings of rhythms. They have no viewBox, so that their dots stay round at any width.
import ./diagram { Diagram, Mark }
import ./fit { Known }
import ./rhythm { Time }

// One rhythm on a line. The note at `sounding` is lit.
pub view Strip(times: [Time], label: Str, sounding: Int? = none) {
  <svg class="strip" role="img" aria-label={label}>
    <Row marks={diagram.spread(times)} y={14} sounding={sounding}/>
  </svg>
}

pub view Phrase(gaps: [Known]) {
  <svg
    class="strip"
    role="img"
    aria-label="A phrase with gaps of {gaps.map(gap => "{gap}").join(", ")} ms"
  >
    <Row marks={diagram.one_turn(gaps)} y={14} sounding={none}/>
  </svg>
}

// Her taps above a caller's notes, with a thread between each tap and its note.
pub view Pair(drawn: Diagram, label: Str, sounding: Int? = none) {
  <div class="pair">
    <span class="yours" aria-hidden="true">"You"</span>
    <span class="theirs" aria-hidden="true">"Call"</span>
    <svg role="img" aria-label={label}>
      for i, link in drawn.links key i {
        <line class="thread" x1={across(link.from)} y1="14" x2={across(link.to)} y2="42"/>
      }
      <g class="yours"><Row marks={drawn.yours} y={14} sounding={none}/></g>
      <g class="theirs"><Row marks={drawn.theirs} y={42} sounding={sounding}/></g>
    </svg>
  </div>
}

view Row(marks: [Mark], y: Int, sounding: Int?) {
  <line class="rail" x1="0" x2="100%" y1={y} y2={y}/>
  for i, mark in marks key i {
    <circle class={mark.role.name} class.sounding={sounding == i} cx={across(mark.x)} cy={y} r="5"/>
  }
}

fn across(percent: F64) -> Text { "{percent.to_fixed(1)}%" }
