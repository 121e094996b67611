// The thing that stands for each chore, about 18 across and centered on the origin.
import ../rules/chores { Chore }

pub view Prop(chore: Chore) {
  match chore {
    :coal => {
      <path d="M-6-2l2-4l4-1l4 2l2 3z" fill="#111"/>
      <path d="M-9-4L7-1L5 8H-5z" fill="#4b4f55"/>
    }
    :water => {
      <path d="M3-4q7 1 2 8" fill="none" stroke="#3f7fb5" stroke-width="1.8"/>
      <path d="M-7-8H3L2-4q5 6 1 12h-8q-4-6 1-12z" fill="#5b9bd0"/>
    }
    :bath => {
      <path
        d="M-4-3q-2-3 0-6M1-3q-2-3 0-6M6-3q-2-3 0-6"
        fill="none"
        stroke="#7fb2d6"
        stroke-width="1.5"
      />
      <path d="M-9-1H9Q9 8 3 8H-3Q-9 8-9-1z" fill="#c47a3c"/>
    }
    :breakfast => {
      <path d="M-7 3a7 8 0 0 1 14 0zM-1.5-8h3v3h-3z" fill="#9aa3ad"/>
      <path d="M-10 4H10" stroke="#5c636b" stroke-width="2.2"/>
    }
    :tray => {
      <path d="M-5 3q-3-9 4-9t4 9zM3-1l6-4l-5 7z" fill="#3f8f8a"/>
      <path d="M-10 4H10" stroke="#5c636b" stroke-width="2.2"/>
    }
    :lamps => {
      <path d="M-2-9h4l3 11H-5z" fill="#ffd964" stroke="#c99a2e" stroke-width="0.8"/>
      <path d="M-6 2H6L2 6l3 3H-5l3-3z" fill="#a67f33"/>
    }
    :cleaning => {
      <path d="M7-10L-2 3" stroke="#8a6444" stroke-width="2"/>
      <path d="M-4 0l5 4l-2 6l-8-5z" fill="#d2a63f"/>
    }
    :luggage => {
      <rect x="-9" y="-6" width="18" height="13" rx="2" fill="#8a4f2b"/>
      <path d="M-4-6V7M4-6V7" stroke="#e2bd5c" stroke-width="1.6"/>
    }
    :laundry => {
      <path d="M-8 0q0-8 6-6q5-4 10 6z" fill="#fff" stroke="#b9c0c4" stroke-width="0.8"/>
      <path d="M-9 0H9L7 8H-7z" fill="#c39a55"/>
    }
    :message => <path
      d="M-8-5H8V6H-8zM-8-5L0 2L8-5"
      fill="#fffaf0"
      stroke="#8a7a62"
      stroke-width="1.2"
    />
    :boots => <path d="M-6-9H1V2l7 3v3H-6z" fill="#4a2c1c"/>
    :flowers => {
      <path d="M0 9L-5-3M0 9V-6M0 9L5-3" stroke="#3f7448" stroke-width="1.5"/>
      <path d="M-5-3h0M0-6h0M5-3h0" stroke="#dc5a7a" stroke-width="7" stroke-linecap="round"/>
    }
    :dog => <path d="M-9-5l2 4H2l1-7l2 2l5 2v3H6v9H3V4H-4v4h-3z" fill="#b9803f"/>
    :repair => <path
      d="M-7 7L2-2M1-8q-3 9 7 7"
      fill="none"
      stroke="#66707a"
      stroke-width="3.2"
      stroke-linecap="round"
    />
  }
}
