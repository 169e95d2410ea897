// Drawings of rhythms. They have no viewBox, so that their dots stay round at any width.
import ./diagram { Diagram, Mark }
import ./fit { Known }
import ./rhythm { Time }

const line_height = 68

// One rhythm on a line. The note at `sounding` is lit.
pub view Strip(times: [Time], label: Str, sounding: Int? = none) {
  <svg class="strip" class.crowded={times.size > 20} role="img" aria-label={label}>
    <Row marks={diagram.spread(times)} y={14} sounding={sounding}/>
  </svg>
}

pub view Phrase(gaps: [Known]) {
  <svg
    class="strip"
    role="img"
    aria-label="A phrase with gaps of {gaps.map(gap => "{gap}").join(", ")} ms"
  >
    <Row marks={diagram.one_turn(gaps)} y={14} sounding={none}/>
  </svg>
}

// Her taps above a caller's notes, with a thread between each tap and its note.
pub view Pair(drawn: Diagram, label: Str, sounding: Int? = none) {
  <div class="pair" class.wrapped={drawn.lines > 1} style.height="{down(56, drawn.lines - 1)}px">
    <span class="yours" aria-hidden="true">"You"</span>
    <span class="theirs" aria-hidden="true">"Call"</span>
    <svg role="img" aria-label={label}>
      for i, link in drawn.links key i {
        <line
          class="thread"
          x1={across(link.from)}
          y1={down(14, link.line)}
          x2={across(link.to)}
          y2={down(42, link.line)}
        />
      }
      <g class="yours"><Row marks={drawn.yours} y={14} lines={drawn.lines} sounding={none}/></g>
      <g class="theirs">
        <Row marks={drawn.theirs} y={42} lines={drawn.lines} sounding={sounding}/>
      </g>
    </svg>
  </div>
}

view Row(marks: [Mark], y: Int, sounding: Int?, lines: Int = 1) {
  for line in 0..lines {
    <line class="rail" x1="0" x2="100%" y1={down(y, line)} y2={down(y, line)}/>
  }
  for i, mark in marks key i {
    <circle
      class={mark.role.name}
      class.sounding={sounding == i}
      cx={across(mark.x)}
      cy={down(y, mark.line)}
      r="5"
    />
  }
}

fn down(y: Int, line: Int) -> Int { y + line * line_height }

fn across(percent: F64) -> Text { "{percent.to_fixed(1)}%" }
