// A skill, drawn as a patch of cloth that hangs by one thread for each of its menders. Each learner
// is a thread that hasn't reached it yet, and that grows with each step.

pub table Hold | words: Str            | tone: Literal {
  fallen       | "Nobody covers this"  | "danger"
  one_thread   | "Rests on one mender" | "warning"
  shared       | "Shared"              | "success"
}

pub table hold_of(mender_count: Int) -> Hold {
  0    => :fallen
  1    => :one_thread
  else => :shared
}

pub view HoldBadge(mender_count: Int) {
  live hold = hold_of(mender_count)

  <span class="badge hold {@hold.tone}">
    if @hold is :shared { "{@hold.words} by {mender_count} menders" } else { {@hold.words} }
  </span>
}

// There's room for three learners' threads on each side of the patch.
const loose_thread_places = [26, 134, 16, 144, 6, 154]

// `learners` has the number of steps that each has taken.
pub view Patch(mender_count: Int, learners: [Int]) {
  live hold = hold_of(mender_count)
  live menders = mender_count.with_noun("mender", "menders")

  <svg
    class="patch {@hold.tone}"
    viewBox="0 0 160 124"
    role="img"
    aria-label="{@menders} and {learners.size.with_noun("learner", "learners")}"
  >
    for i in 0..mender_count {
      x = 40 + 80 * (2 * i + 1) / (2 * mender_count)
      <line class="thread" x1={x} y1="5" x2={x} y2="62"/>
    }
    for i, x in loose_thread_places key i {
      steps = learners.get(i) else continue
      end = 20 + 14 * steps
      <line class="loose-thread" x1={x} y1="5" x2={x} y2={end}/>
      <circle class="knot" cx={x} cy={end} r="2.5"/>
    }
    <line class="rod" x1="3" y1="5" x2="157" y2="5"/>
    <g class="cloth">
      <rect x="38" y="58" width="84" height="52" rx="6"/>
      <rect class="stitches" x="44" y="64" width="72" height="40" rx="3"/>
      <path class="stitches" d="M64 78h32M64 84h32M64 90h32M71 72v24M77 72v24M83 72v24M89 72v24"/>
    </g>
  </svg>
}
